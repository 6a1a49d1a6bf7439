#!/usr/bin/env python3
"""The largest imports that the limits allow: 500 lines, and 5,000 earlier changes."""
import sys

sys.dont_write_bytecode = True
from support import service
from support.books import LARGEST_LINE, Books, changes_to, paper
from support.service import outcome, timed


def printed(quantity):
    """For a price of 10,000 at a rate of 100, with each amount 10 coins from the usual one."""
    net = quantity * 10_000
    return {"vat": net * 23 // 100 + 0.1, "net_pln": net * 100 + 0.1, "vat_pln": net * 23 - 0.1}


def largest_paper(name, sizes):
    """An invoice that has a correction of each of these sizes."""
    corrections = []
    for turn, size in enumerate(sizes, 1):
        quantity = 1_000_000 - turn
        change = {"quantity": quantity, "unit_price": 10_000, "discount": 0, "tax": "vat_23"}
        changes = [dict(change, position=at + 1, printed=printed(quantity)) for at in range(size)]
        number = f"{name} {turn}".ljust(50, "𝔵")
        corrections.append({"number": number, "issued_on": "2020-03-02", "changes": changes})
    line = dict(LARGEST_LINE, printed=printed(1_000_000))
    return paper(name, [line] * 500, 100, corrections, gross=6_150_000_000_050)


with service.running() as server:
    books = Books(server)
    for too_many in [[1] * 101, [500] * 10 + [1]]:
        assert outcome(books.bring_in, largest_paper("Over", too_many)) == "400"

    for name, sizes in [("Long", [50] * 100), ("Wide", [500] * 10)]:
        billing = books.get("/reports/billing")
        mistyped = books.bring_in(largest_paper(name, sizes))
        timed(f"{name}, removed", books.remove, mistyped)
        assert books.get("/reports/billing") == billing

        invoice = timed(name, books.bring_in, largest_paper(name, sizes))
        cancellation = books.issue(books.request(changes_to(invoice["lines"], quantity=0)))
        before = cancellation["lines"][0]["before"]
        assert before["version"] == len(sizes) + 1
        for column, amount in printed(1_000_000 - len(sizes)).items():
            assert float(before["amounts"][column]) == amount, column
        assert set(cancellation["total"]["after"].values()) == {0}

    report = books.billing()
    assert (report["invoiced_pln"], report["net"], report["net_pln"]) == (2 * 500_000_000_000_050, 0, 0)
