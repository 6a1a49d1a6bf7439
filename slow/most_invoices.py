#!/usr/bin/env python3
"""One discount over as many invoices as the limits allow.

It takes a minute or more, so the gate doesn't run it. From the project's top, after `stet build`:

    PORT=8080 PROGRAM=tmp/main kit/bin/with-database python3 slow/most_invoices.py
"""
import sys

sys.dont_write_bytecode = True
sys.path.append("test")
from support import service
from support.books import LINE, LONGEST_SENTENCE, Books

FIELDS = ["id", "number", "issued_on", "sold_on", "exchange_rate", "rate_date"]

with service.running() as server:
    books = Books(server)
    invoices = [books.invoice([dict(LINE, description=LONGEST_SENTENCE)], 4.3215) for _ in range(5000)]

    draft = books.request_discount(reversed(invoices), 50)
    correction = books.issue(draft)
    shown = [books.get(f"/drafts/{draft['id']}"), books.get(f"/corrections/{correction['id']}")]
    for document in [draft, correction, *shown]:
        assert document["invoices"] == [{name: invoice[name] for name in FIELDS} for invoice in invoices]
