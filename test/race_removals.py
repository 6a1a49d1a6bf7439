#!/usr/bin/env python3
"""Removals race each other, requests and corrections, through two copies of the server."""
import sys
from collections import Counter

sys.dont_write_bytecode = True
from support.books import changes_to, earlier, paper
from support.races import race, two_copies

with two_copies() as copies:
    books = copies[0]

    def writes_to_new_import(number):
        """Returns a write that removes it, and one that requests a change to it."""
        invoice = books.bring_in(paper(number, corrections=[earlier(f"K{number}", 9)]))
        changes = changes_to(invoice["lines"], quantity=8)
        return (lambda copy: copy.remove(invoice)), (lambda copy: copy.request(changes))

    seen = Counter()
    for turn in range(30):
        removal, _ = writes_to_new_import(f"A {turn}")
        ends = race(copies, [removal] * 8)
        assert sorted(ends) == ["404"] * 7 + ["saved"], ends

        # A removal is the quicker call, so it starts a little later each time.
        ends = race(copies, writes_to_new_import(f"B {turn}"), turn / 500)
        assert ends in [("saved", "saved"), ("saved", "422 unknown_line")], ends

        removal, request = writes_to_new_import(f"C {turn}")
        draft = request(books)
        ends = race(copies, [removal, lambda copy: copy.issue(draft)], turn / 500)
        assert ends in [("saved", "409 stale"), ("409 corrected_since", "saved")], ends
        seen[ends] += 1

    print(dict(seen))
    kept = seen["409 corrected_since", "saved"]
    assert len(books.get("/invoices")["items"]) == kept
    assert len(books.get("/corrections")["items"]) == kept
    assert books.billing()["net"] == 800 * kept
    assert all(draft["is_stale"] for draft in books.get("/drafts?status=pending")["items"])
