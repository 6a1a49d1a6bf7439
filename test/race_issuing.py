#!/usr/bin/env python3
"""Sixteen callers invoice and correct at once, through two copies of the server."""
import collections
import sys
from concurrent.futures import ThreadPoolExecutor

sys.dont_write_bytecode = True
from support import races, service
from support.books import LINE, changes_to


def assert_gapless(documents):
    by_year = collections.defaultdict(list)
    for document in documents:
        _, year, sequence = document["number"].split("/")
        by_year[year].append(int(sequence))
    for sequences in by_year.values():
        assert sorted(sequences) == list(range(1, len(sequences) + 1)), sequences


with races.two_copies() as copies, ThreadPoolExecutor(16) as pool:

    def bill(turn):
        return copies[turn % 2].invoice([dict(LINE, quantity=1000, unit_price=95.55)], 4.3215)

    invoices = list(pool.map(bill, range(64)))
    assert_gapless(invoices)
    contested = [invoice["lines"][0] for invoice in invoices[:5]]

    def correct(turn):
        books = copies[turn % 2]
        draft = books.request(changes_to([contested[turn % 5]], quantity=turn + 1))
        try:
            return books.issue(draft)
        except service.Refused as refusal:
            assert refusal.outcome == "409 stale"
            return None

    corrections = [reply for reply in pool.map(correct, range(200)) if reply]
    assert_gapless(corrections)

    ends = {line["line_id"]: line["amounts"] for line in contested}
    steps = sorted((reply["lines"][0] for reply in corrections), key=lambda step: step["after"]["version"])
    assert {step["line_id"] for step in steps} == set(ends)
    for step in steps:
        assert step["before"]["amounts"] == ends[step["line_id"]], step
        ends[step["line_id"]] = step["after"]["amounts"]

    billed = sum(invoice["total"]["net_pln"] for invoice in invoices)
    corrected = sum(step["difference"]["net_pln"] for step in steps)
    assert copies[1].billing()["net_pln"] == billed + corrected
    print(f"{len(corrections)} of 200 drafts were issued, and the rest were stale")
