#!/usr/bin/env python3
"""Callers want the same numbers at once, through two copies of the server."""
import sys
from concurrent.futures import ThreadPoolExecutor

sys.dont_write_bytecode = True
from support import service

LINES = [{"description": "Work", "quantity": 10, "unit_price": 100, "tax": "vat_23"}]


def bring_in(number, **fields):
    return "/invoices/import", dict(service.old_invoice(number, 4, LINES, 1230), **fields)


def corrected(number, correction, day):
    changes = [{"position": 1, "quantity": 8}]
    return bring_in(number, corrections=[{"number": correction, "issued_on": day, "changes": changes}])


with service.running(0) as first, service.running(1) as second, ThreadPoolExecutor(8) as pool:
    accountant, _ = first.set_up_firm()

    def race(requests):
        def send(turn):
            status, reply = [first, second][turn % 2].call(accountant, "POST", *requests[turn])
            return "saved" if status == 201 else f"{status} {reply.get('code')}"

        return sorted(pool.map(send, range(len(requests))))

    year = first.create(accountant, "/invoices", service.invoice(4, LINES))["issued_on"][:4]
    for turn in range(20):
        ends = race([bring_in(f"FS {turn}")] * 8)
        assert ends == ["409 number_exists"] * 7 + ["saved"], ends

        ends = race([corrected(f"A {turn} {at}", f"KA {turn}", f"2020-03-1{at}") for at in range(8)])
        assert ends == ["409 number_exists"] * 7 + ["saved"], ends

        ends = race([corrected(f"B {turn} {at}", f"KB {turn}", "2020-03-10") for at in range(8)])
        assert ends == ["saved"] * 8, ends

        series = f"S{turn}"
        first.create(accountant, "/series", {"code": series, "kind": "invoice"})
        issue = "/invoices", dict(service.invoice(4, LINES), series=series)
        ends = race([issue, bring_in(f"{series}/{year}/{turn % 2 + 1}")])
        assert ends == ["409 series_in_use", "saved"], ends
