#!/usr/bin/env python3
"""The largest invoices, discount and correction that the limits allow."""
import sys
import time

sys.dont_write_bytecode = True
from support import service

LINE = {
    "description": "𝔵" * 500,
    "unit": "𝔵" * 200,
    "quantity": 1_000_000,
    "unit_price": 10_000,
    "tax": "vat_23",
}


def timed(what, call, *arguments):
    started = time.monotonic()
    reply = call(*arguments)
    print(f"{what}: {time.monotonic() - started:.2f} s")
    return reply


with service.running() as server:
    accountant, manager = server.set_up_firm()
    body = service.invoice(99.99999999, [LINE] * 500)
    invoices = [timed("invoice", server.create, accountant, "/invoices", body) for _ in range(10)]
    ids = [invoice["id"] for invoice in invoices]

    rebate = {"reason": "Rebate", "amount": 9_999_999_999.99, "invoice_ids": ids}
    draft = timed("discount", server.create, manager, "/drafts/discount", rebate)
    discount = timed("issue", server.create, accountant, f"/drafts/{draft['id']}/issue")
    assert len(discount["lines"]) == 5000
    assert str(discount["total"]["difference"]["net"]) == "-9999999999.99"

    changes = [{"line_id": line["line_id"], "quantity": 0} for line in discount["lines"]]
    draft = timed("request", server.create, manager, "/drafts", {"reason": "Void", "changes": changes})
    cancellation = timed("issue", server.create, accountant, f"/drafts/{draft['id']}/issue")
    for name in ["net", "vat", "net_pln", "vat_pln"]:
        billed = sum(invoice["total"][name] for invoice in invoices)
        corrected = sum(each["total"]["difference"][name] for each in [discount, cancellation])
        assert billed + corrected == 0, name

    report = timed("billing", server.get, manager, "/reports/billing")["items"][0]
    assert (report["net"], report["net_pln"]) == (0, 0)
    assert len(timed("unacknowledged", server.get, manager, "/reports/unacknowledged")["items"]) == 2
    assert timed("current", server.get, manager, f"/invoices/{ids[0]}/current")["total"]["gross"] == 0

    # Corrected back, every line has its share of the discount again.
    changes = [dict(change, quantity=LINE["quantity"]) for change in changes]
    draft = timed("request", server.create, manager, "/drafts", {"reason": "Undo", "changes": changes})
    restored = timed("issue", server.create, accountant, f"/drafts/{draft['id']}/issue")
    assert [line["after"]["amounts"] for line in restored["lines"]] == [
        line["after"]["amounts"] for line in discount["lines"]
    ]

    # One line more is refused.
    assert server.call(accountant, "POST", "/invoices", service.invoice(4, [LINE] * 501))[0] == 400
    ids.append(server.create(accountant, "/invoices", service.invoice(99, [LINE]))["id"])
    assert server.call(manager, "POST", "/drafts/discount", rebate)[1]["code"] == "too_many_lines"
