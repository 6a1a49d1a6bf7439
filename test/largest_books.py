#!/usr/bin/env python3
"""A project that has been billed more grosze than 64 bits can count."""
import sys

sys.dont_write_bytecode = True
from support import service

LINE = {"description": "Work", "quantity": 1, "unit_price": 9_999_999_999.99, "tax": "vat_23"}

with service.running() as server:
    accountant, manager = server.set_up_firm()
    body = service.invoice(99.99999999, [LINE] * 500)
    invoices = [server.create(accountant, "/invoices", body) for _ in range(190)]
    billed = sum(invoice["total"]["net_pln"] for invoice in invoices)
    assert billed * 100 > 2**63

    report = server.get(manager, "/reports/billing")["items"][0]
    assert (report["invoiced_pln"], report["corrected_pln"], report["net_pln"]) == (billed, 0, billed)

    # Every sum over documents is still exact once all of that has been taken back.
    lines = [line for invoice in invoices for line in invoice["lines"]]
    for start in range(0, len(lines), 5000):
        changes = [{"line_id": line["line_id"], "quantity": 0} for line in lines[start : start + 5000]]
        draft = server.create(manager, "/drafts", {"reason": "Void", "changes": changes})
        server.create(accountant, f"/drafts/{draft['id']}/issue")

    report = server.get(manager, "/reports/billing")["items"][0]
    waiting = server.get(manager, "/reports/unacknowledged")["items"]
    for suffix in ["", "_pln"]:
        billed = sum(invoice["total"]["net" + suffix] for invoice in invoices)
        assert [report[name + suffix] for name in ["invoiced", "corrected", "net"]] == [billed, -billed, 0]
        assert sum(correction["difference"]["net" + suffix] for correction in waiting) == -billed
