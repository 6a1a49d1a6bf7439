#!/usr/bin/env python3
"""The largest invoices, discount and correction that the limits allow."""
import sys

sys.dont_write_bytecode = True
from support import service
from support.books import LARGEST_LINE, Books, changes_to
from support.service import outcome, timed

REBATE = 9_999_999_999.99

with service.running() as server:
    books = Books(server)
    invoices = [timed("invoice", books.invoice, [LARGEST_LINE] * 500, 99.99999999) for _ in range(10)]

    draft = timed("discount", books.request_discount, invoices, REBATE)
    discount = timed("issue", books.issue, draft)
    assert len(discount["lines"]) == 5000
    assert str(discount["total"]["difference"]["net"]) == "-9999999999.99"

    draft = timed("request", books.request, changes_to(discount["lines"], quantity=0))
    cancellation = timed("issue", books.issue, draft)
    for name in ["net", "vat", "net_pln", "vat_pln"]:
        billed = sum(invoice["total"][name] for invoice in invoices)
        corrected = sum(each["total"]["difference"][name] for each in [discount, cancellation])
        assert billed + corrected == 0, name

    report = timed("billing", books.billing)
    assert (report["net"], report["net_pln"]) == (0, 0)
    assert len(timed("unacknowledged", books.get, "/reports/unacknowledged")["items"]) == 2
    assert timed("current", books.get, f"/invoices/{invoices[0]['id']}/current")["total"]["gross"] == 0

    # Corrected back, every line has its share of the discount again.
    draft = timed("request", books.request, changes_to(discount["lines"], quantity=LARGEST_LINE["quantity"]))
    restored = timed("issue", books.issue, draft)
    assert [line["after"]["amounts"] for line in restored["lines"]] == [
        line["after"]["amounts"] for line in discount["lines"]
    ]

    # One line more is refused.
    assert outcome(books.invoice, [LARGEST_LINE] * 501) == "400"
    invoices.append(books.invoice([LARGEST_LINE], 99))
    assert outcome(books.request_discount, invoices, REBATE) == "422 too_many_lines"
