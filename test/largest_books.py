#!/usr/bin/env python3
"""A project that has been billed more grosze than 64 bits can count."""
import sys

sys.dont_write_bytecode = True
from support import service

LINE = {"description": "Work", "quantity": 1, "unit_price": 9_999_999_999.99, "tax": "vat_23"}

with service.running() as server:
    accountant, manager = server.set_up_firm()
    body = service.invoice(99.99999999, [LINE] * 500)
    invoices = [server.create(accountant, "/invoices", body) for _ in range(190)]
    billed = sum(invoice["total"]["net_pln"] for invoice in invoices)
    assert billed * 100 > 2**63

    report = server.get(manager, "/reports/billing")["items"][0]
    assert (report["invoiced_pln"], report["corrected_pln"], report["net_pln"]) == (billed, 0, billed)
