#!/usr/bin/env python3
"""The largest imports that the limits allow: 500 lines, and 5,000 earlier changes."""
import sys
import time

sys.dont_write_bytecode = True
from support import service


def printed(quantity):
    """For a price of 10,000 at a rate of 100, with each amount 10 coins from the usual one."""
    net = quantity * 10_000
    return {"vat": net * 23 // 100 + 0.1, "net_pln": net * 100 + 0.1, "vat_pln": net * 23 - 0.1}


LINE = {
    "description": "𝔵" * 500,
    "unit": "𝔵" * 200,
    "quantity": 1_000_000,
    "unit_price": 10_000,
    "tax": "vat_23",
    "printed": printed(1_000_000),
}


def paper(name, sizes):
    """An invoice that has a correction of each of these sizes."""
    corrections = []
    for turn, size in enumerate(sizes, 1):
        quantity = 1_000_000 - turn
        change = {"quantity": quantity, "unit_price": 10_000, "discount": 0, "tax": "vat_23"}
        changes = [dict(change, position=at + 1, printed=printed(quantity)) for at in range(size)]
        number = f"{name} {turn}".ljust(50, "𝔵")
        corrections.append({"number": number, "issued_on": "2020-03-02", "changes": changes})
    return dict(service.old_invoice(name, 100, [LINE] * 500, 6_150_000_000_050), corrections=corrections)


with service.running() as server:
    accountant, manager = server.set_up_firm()
    for too_many in [[1] * 101, [500] * 10 + [1]]:
        assert server.call(accountant, "POST", "/invoices/import", paper("Over", too_many))[0] == 400

    for name, sizes in [("Long", [50] * 100), ("Wide", [500] * 10)]:
        billing = server.get(manager, "/reports/billing")
        mistyped = server.create(accountant, "/invoices/import", paper(name, sizes))
        started = time.monotonic()
        assert server.call(accountant, "DELETE", f"/invoices/{mistyped['id']}")[0] == 204
        print(f"{name}, removed: {time.monotonic() - started:.2f} s")
        assert server.get(manager, "/reports/billing") == billing

        started = time.monotonic()
        invoice = server.create(accountant, "/invoices/import", paper(name, sizes))
        print(f"{name}: {time.monotonic() - started:.2f} s")

        changes = [{"line_id": line["line_id"], "quantity": 0} for line in invoice["lines"]]
        draft = server.create(manager, "/drafts", {"reason": "Void", "changes": changes})
        cancellation = server.create(accountant, f"/drafts/{draft['id']}/issue")
        before = cancellation["lines"][0]["before"]
        assert before["version"] == len(sizes) + 1
        for column, amount in printed(1_000_000 - len(sizes)).items():
            assert float(before["amounts"][column]) == amount, column
        assert set(cancellation["total"]["after"].values()) == {0}

    report = server.get(manager, "/reports/billing")["items"][0]
    assert (report["invoiced_pln"], report["net"], report["net_pln"]) == (2 * 500_000_000_000_050, 0, 0)
