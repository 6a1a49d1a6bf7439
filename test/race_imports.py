#!/usr/bin/env python3
"""Callers want the same numbers at once, through two copies of the server."""
import sys

sys.dont_write_bytecode = True
from support.books import LINE, earlier, paper
from support.races import race, two_copies


def import_of(number, *corrections):
    return lambda books: books.bring_in(paper(number, corrections=corrections))


with two_copies() as copies:
    year = copies[0].invoice([LINE])["issued_on"][:4]
    for turn in range(20):
        ends = race(copies, [import_of(f"FS {turn}")] * 8)
        assert sorted(ends) == ["409 number_exists"] * 7 + ["saved"], ends

        writes = [import_of(f"A {turn} {at}", earlier(f"KA {turn}", 8, f"2020-03-1{at}")) for at in range(8)]
        ends = race(copies, writes)
        assert sorted(ends) == ["409 number_exists"] * 7 + ["saved"], ends

        writes = [import_of(f"B {turn} {at}", earlier(f"KB {turn}", 8, "2020-03-10")) for at in range(8)]
        ends = race(copies, writes)
        assert sorted(ends) == ["saved"] * 8, ends

        series = f"S{turn}"
        copies[0].add_invoice_series(series)
        rival = import_of(f"{series}/{year}/{turn % 2 + 1}")
        ends = race(copies, [lambda books: books.invoice([LINE], series=series), rival])
        assert sorted(ends) == ["409 series_in_use", "saved"], ends
