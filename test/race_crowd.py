#!/usr/bin/env python3
"""Twenty callers import through two copies with no pause, during slow corrections and after them.

A write loses its turn many times in such a crowd, and still has to be saved.
"""
import sys

sys.dont_write_bytecode = True
from support import races
from support.books import LINE, paper

with races.two_copies() as copies:
    books = copies[0]
    drafts = [books.request_discount([books.invoice([LINE] * 100)]) for _ in range(3)]
    races.slow_down(drafts, seconds=1)
    with races.importing(copies, 20, paper):
        assert [books.issue(draft)["number"].split("/")[2] for draft in drafts] == ["1", "2", "3"]
