#!/usr/bin/env python3
"""Sixteen callers invoice and correct at once, through two copies of the server."""
import collections
import sys
from concurrent.futures import ThreadPoolExecutor

sys.dont_write_bytecode = True
from support import service

LINE = {"description": "Work", "quantity": 1000, "unit_price": 95.55, "tax": "vat_23"}


def assert_gapless(documents):
    by_year = collections.defaultdict(list)
    for document in documents:
        _, year, sequence = document["number"].split("/")
        by_year[year].append(int(sequence))
    for sequences in by_year.values():
        assert sorted(sequences) == list(range(1, len(sequences) + 1)), sequences


with service.running(0) as first, service.running(1) as second, ThreadPoolExecutor(16) as pool:
    servers = [first, second]
    accountant, manager = first.set_up_firm()

    def bill(turn):
        return servers[turn % 2].create(accountant, "/invoices", service.invoice(4.3215, [LINE]))

    invoices = list(pool.map(bill, range(64)))
    assert_gapless(invoices)
    contested = [invoice["lines"][0] for invoice in invoices[:5]]

    def correct(turn):
        server = servers[turn % 2]
        change = {"line_id": contested[turn % 5]["line_id"], "quantity": turn + 1}
        draft = server.create(manager, "/drafts", {"reason": "Hours", "changes": [change]})
        status, reply = server.call(accountant, "POST", f"/drafts/{draft['id']}/issue")
        assert status == 201 or (status, reply.get("code")) == (409, "stale"), (status, reply)
        return reply if status == 201 else None

    corrections = [reply for reply in pool.map(correct, range(200)) if reply]
    assert_gapless(corrections)

    ends = {line["line_id"]: line["amounts"] for line in contested}
    steps = sorted((reply["lines"][0] for reply in corrections), key=lambda step: step["after"]["version"])
    assert {step["line_id"] for step in steps} == set(ends)
    for step in steps:
        assert step["before"]["amounts"] == ends[step["line_id"]], step
        ends[step["line_id"]] = step["after"]["amounts"]

    billed = sum(invoice["total"]["net_pln"] for invoice in invoices)
    corrected = sum(step["difference"]["net_pln"] for step in steps)
    assert second.get(manager, "/reports/billing")["items"][0]["net_pln"] == billed + corrected
    print(f"{len(corrections)} of 200 drafts were issued, and the rest were stale")
