#!/usr/bin/env python3
"""A request that's within the limits is taken, even with all of its text written as escapes."""
import http.client
import json
import sys

sys.dont_write_bytecode = True
from support import service
from support.books import LINE, LONGEST_NAME, LONGEST_SENTENCE, Books, changes_to, invoice_body, paper

LONGEST_LINES = [dict(LINE, description=LONGEST_SENTENCE, unit=LONGEST_NAME)] * 500


def escaped(body):
    return json.dumps(body, indent=4).encode()


def status_for_size(server, token, path, size):
    """Sends no body, since the server doesn't read one that's too large."""
    connection = http.client.HTTPConnection(server.url.removeprefix("http://"), timeout=60)
    headers = {"authorization": f"Bearer {token}", "content-type": "application/json", "content-length": size}
    connection.request("POST", path, headers=headers)
    return connection.getresponse().status


with service.running() as server:
    books = Books(server)
    accountant, manager = books.accountant, books.manager
    invoice = server.create(accountant, "/invoices", escaped(invoice_body(LONGEST_LINES)))
    assert invoice["number"] == f"FV/{invoice['issued_on'][:4]}/1"
    assert invoice["total"]["net"] == 500_000
    assert (invoice["lines"][-1]["description"], invoice["lines"][-1]["unit"]) == (LONGEST_SENTENCE, LONGEST_NAME)

    # Every other route whose body has a list, with each field sent and at its longest.
    terms = {"quantity": 999_999.999, "unit_price": 9_999.99, "discount": 1_000_000_000.01, "tax": "reverse_charge"}
    printed = {"vat": 0, "net_pln": 899_998_998_999, "vat_pln": 0}
    corrections = [
        {
            "number": str(turn).ljust(50, "𝔵"),
            "issued_on": "2020-03-02",
            "changes": [
                dict(terms, position=at % 500 + 1, version=turn // 10 + 1, printed=printed)
                | ({"tax": "not_subject"} if turn // 10 % 2 else {})
                for at in range(turn * 50, turn * 50 + 50)
            ],
        }
        for turn in range(100)
    ]
    longest = paper("𝔵" * 50, LONGEST_LINES, 100)
    buyer = {"name": LONGEST_NAME, "address": LONGEST_SENTENCE, "tax_id": LONGEST_NAME}
    books.bring_in(escaped(dict(longest, buyer=buyer, corrections=corrections)))

    invoices = [invoice] + [books.invoice([LINE] * 500) for _ in range(9)]
    changes = changes_to([line for each in invoices for line in each["lines"]], version=1, **terms)
    server.create(manager, "/drafts", escaped({"reason": LONGEST_SENTENCE, "changes": changes}))
    rebate = {"reason": LONGEST_SENTENCE, "amount": 500, "invoice_ids": [invoice["id"]] * 5000}
    server.create(manager, "/drafts/discount", escaped(rebate))

    # README.md gives these limits.
    for token, path, body, limit in [
        (accountant, "/invoices", invoice_body([LINE] * 500), 8_000_000),
        (accountant, "/invoices/import", dict(longest, number="Padded"), 8_000_000),
        (manager, "/drafts/discount", rebate, 2_000_000),
    ]:
        assert status_for_size(server, token, path, limit + 1) == 413, path
        server.create(token, path, escaped(body).ljust(limit))
