#!/usr/bin/env python3
"""Removals race each other, requests and corrections, through two copies of the server."""
import sys
import time
from collections import Counter
from concurrent.futures import ThreadPoolExecutor

sys.dont_write_bytecode = True
from support import service

LINES = [{"description": "Work", "quantity": 10, "unit_price": 100, "tax": "vat_23"}]

with service.running(0) as first, service.running(1) as second, ThreadPoolExecutor(8) as pool:
    accountant, manager = first.set_up_firm()

    def race(calls, first_waits=0):
        def send(turn):
            time.sleep(first_waits if turn == 0 else 0)
            status, reply = [first, second][turn % 2].call(*calls[turn])
            return reply["code"] if status in (409, 422) else str(status)

        return tuple(pool.map(send, range(len(calls))))

    def bring_in(number):
        """Returns a call that removes the import, and one that requests a change to it."""
        earlier = {"number": f"K{number}", "issued_on": "2020-03-02", "changes": [{"position": 1, "quantity": 9}]}
        paper = dict(service.old_invoice(number, 4, LINES, 1230), corrections=[earlier])
        invoice = first.create(accountant, "/invoices/import", paper)
        request = {"reason": "Hours", "changes": [{"line_id": invoice["lines"][0]["line_id"], "quantity": 8}]}
        return (accountant, "DELETE", f"/invoices/{invoice['id']}"), (manager, "POST", "/drafts", request)

    seen = Counter()
    for turn in range(30):
        removal, _ = bring_in(f"A {turn}")
        ends = race([removal] * 8)
        assert sorted(ends) == ["204"] + ["404"] * 7, ends

        # A removal is the quicker call, so it starts a little later each time.
        ends = race(bring_in(f"B {turn}"), turn / 500)
        assert ends in [("204", "201"), ("204", "unknown_line")], ends

        removal, request = bring_in(f"C {turn}")
        issue = accountant, "POST", f"/drafts/{first.call(*request)[1]['id']}/issue"
        ends = race([removal, issue], turn / 500)
        assert ends in [("204", "stale"), ("corrected_since", "201")], ends
        seen[ends] += 1

    print(dict(seen))
    kept = seen["corrected_since", "201"]
    assert len(first.get(manager, "/invoices")["items"]) == kept
    assert len(first.get(manager, "/corrections")["items"]) == kept
    assert first.get(manager, "/reports/billing")["items"][0]["net"] == 800 * kept
    assert all(draft["is_stale"] for draft in first.get(manager, "/drafts?status=pending")["items"])
