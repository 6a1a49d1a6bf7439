#!/usr/bin/env python3
"""One discount over as many invoices as the limits allow.

It takes a minute or more, so the gate doesn't run it. From the project's top, after `stet build`:

    PORT=8080 PROGRAM=tmp/main kit/bin/with-database python3 slow/most_invoices.py
"""
import sys

sys.dont_write_bytecode = True
sys.path.append("test")
from support import service

LINE = {"description": "𝔵" * 500, "quantity": 10, "unit_price": 100, "tax": "vat_23"}
FIELDS = ["id", "number", "issued_on", "sold_on", "exchange_rate", "rate_date"]

with service.running() as server:
    accountant, manager = server.set_up_firm()
    body = service.invoice(4.3215, [LINE])
    invoices = [server.create(accountant, "/invoices", body) for _ in range(5000)]
    ids = [invoice["id"] for invoice in reversed(invoices)]

    draft = server.create(manager, "/drafts/discount", {"reason": "Rebate", "amount": 50, "invoice_ids": ids})
    correction = server.create(accountant, f"/drafts/{draft['id']}/issue")
    shown = [server.get(manager, f"/drafts/{draft['id']}"), server.get(manager, f"/corrections/{correction['id']}")]
    for document in [draft, correction, *shown]:
        assert document["invoices"] == [{name: invoice[name] for name in FIELDS} for invoice in invoices]
