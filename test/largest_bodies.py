#!/usr/bin/env python3
"""A request that's within the limits is taken, even with all of its text written as escapes."""
import json
import sys

sys.dont_write_bytecode = True
from support import service

NAME, SENTENCE = "𝔵" * 200, "𝔵" * 500
LINE = {"description": SENTENCE, "unit": NAME, "quantity": 10, "unit_price": 100, "tax": "vat_23"}


def escaped(body):
    return json.dumps(body, indent=4).encode()


with service.running() as server:
    accountant, manager = server.set_up_firm()
    invoice = server.create(accountant, "/invoices", escaped(service.invoice(4.25, [LINE] * 500)))
    assert invoice["number"] == f"FV/{invoice['issued_on'][:4]}/1"
    assert invoice["total"]["net"] == 500_000
    assert (invoice["lines"][-1]["description"], invoice["lines"][-1]["unit"]) == (SENTENCE, NAME)
