#!/usr/bin/env python3
"""A request that's within the limits is taken, even with all of its text written as escapes."""
import http.client
import json
import sys

sys.dont_write_bytecode = True
from support import service

NAME, SENTENCE = "𝔵" * 200, "𝔵" * 500
LINE = {"description": SENTENCE, "unit": NAME, "quantity": 10, "unit_price": 100, "tax": "vat_23"}


def escaped(body):
    return json.dumps(body, indent=4).encode()


def status_for_size(server, token, path, size):
    """Sends no body, since the server doesn't read one that's too large."""
    connection = http.client.HTTPConnection(server.url.removeprefix("http://"), timeout=60)
    headers = {"authorization": f"Bearer {token}", "content-type": "application/json", "content-length": size}
    connection.request("POST", path, headers=headers)
    return connection.getresponse().status


with service.running() as server:
    accountant, manager = server.set_up_firm()
    invoice = server.create(accountant, "/invoices", escaped(service.invoice(4.25, [LINE] * 500)))
    assert invoice["number"] == f"FV/{invoice['issued_on'][:4]}/1"
    assert invoice["total"]["net"] == 500_000
    assert (invoice["lines"][-1]["description"], invoice["lines"][-1]["unit"]) == (SENTENCE, NAME)

    # Every other route whose body has a list, with each field sent and at its longest.
    terms = {"quantity": 999_999.999, "unit_price": 9_999.99, "discount": 1_000_000_000.01, "tax": "reverse_charge"}
    printed = {"vat": 0, "net_pln": 899_998_998_999, "vat_pln": 0}
    corrections = [
        {
            "number": str(turn).ljust(50, "𝔵"),
            "issued_on": "2020-03-02",
            "changes": [
                dict(terms, position=at % 500 + 1, version=turn // 10 + 1, printed=printed)
                | ({"tax": "not_subject"} if turn // 10 % 2 else {})
                for at in range(turn * 50, turn * 50 + 50)
            ],
        }
        for turn in range(100)
    ]
    paper = service.old_invoice("𝔵" * 50, 100, [LINE] * 500, 615_000)
    buyer = {"name": NAME, "address": SENTENCE, "tax_id": NAME}
    server.create(accountant, "/invoices/import", escaped(dict(paper, buyer=buyer, corrections=corrections)))

    short = service.invoice(4.25, [dict(LINE, description="Work", unit="h")] * 500)
    invoices = [invoice] + [server.create(accountant, "/invoices", short) for _ in range(9)]
    changes = [dict(terms, line_id=line["line_id"], version=1) for each in invoices for line in each["lines"]]
    server.create(manager, "/drafts", escaped({"reason": SENTENCE, "changes": changes}))
    rebate = {"reason": SENTENCE, "amount": 500, "invoice_ids": [invoice["id"]] * 5000}
    server.create(manager, "/drafts/discount", escaped(rebate))

    # README.md gives these limits.
    for token, path, body, limit in [
        (accountant, "/invoices", short, 8_000_000),
        (accountant, "/invoices/import", dict(paper, number="Padded"), 8_000_000),
        (manager, "/drafts/discount", rebate, 2_000_000),
    ]:
        assert status_for_size(server, token, path, limit + 1) == 413, path
        server.create(token, path, escaped(body).ljust(limit))
