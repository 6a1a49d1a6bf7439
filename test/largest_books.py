#!/usr/bin/env python3
"""A project that has been billed more grosze than 64 bits can count."""
import sys

sys.dont_write_bytecode = True
from support import service
from support.books import LINE, Books, changes_to

with service.running() as server:
    books = Books(server)
    dearest = dict(LINE, quantity=1, unit_price=9_999_999_999.99)
    invoices = [books.invoice([dearest] * 500, 99.99999999) for _ in range(190)]
    billed = sum(invoice["total"]["net_pln"] for invoice in invoices)
    assert billed * 100 > 2**63

    report = books.billing()
    assert (report["invoiced_pln"], report["corrected_pln"], report["net_pln"]) == (billed, 0, billed)

    # Every sum over documents is still exact once all of that has been taken back.
    lines = [line for invoice in invoices for line in invoice["lines"]]
    for start in range(0, len(lines), 5000):
        books.issue(books.request(changes_to(lines[start : start + 5000], quantity=0)))

    report = books.billing()
    waiting = books.get("/reports/unacknowledged")["items"]
    for suffix in ["", "_pln"]:
        billed = sum(invoice["total"]["net" + suffix] for invoice in invoices)
        assert [report[name + suffix] for name in ["invoiced", "corrected", "net"]] == [billed, -billed, 0]
        assert sum(correction["difference"]["net" + suffix] for correction in waiting) == -billed
