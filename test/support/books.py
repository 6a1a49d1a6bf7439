"""Keeps the books of a firm that has one project."""
import copy

LINE = {"description": "Work", "quantity": 10, "unit_price": 100, "tax": "vat_23"}
LONGEST_NAME, LONGEST_SENTENCE = "𝔵" * 200, "𝔵" * 500
LARGEST_LINE = dict(LINE, description=LONGEST_SENTENCE, unit=LONGEST_NAME, quantity=1_000_000, unit_price=10_000)


def invoice_body(lines, rate=4.25):
    return {
        "project_id": 1,
        "sold_on": "2020-01-31",
        "exchange_rate": rate,
        "rate_date": "2020-01-30",
        "lines": lines,
    }


def paper(number, lines=(LINE,), rate=4.3215, corrections=(), gross=None):
    """The body of an import. It needs `gross` unless each line is worth as much as LINE."""
    return invoice_body(lines, rate) | {
        "number": number,
        "issued_on": "2020-02-03",
        "gross": 1230 * len(lines) if gross is None else gross,
        "corrections": corrections,
    }


def earlier(number, quantity, issued_on="2020-05-01"):
    """A correction on paper, which gives the first line this quantity."""
    return {"number": number, "issued_on": issued_on, "changes": [{"position": 1, "quantity": quantity}]}


def halved_paper(number, size):
    """An import of this many lines, whose first was later halved."""
    return paper(number, [LINE] * size, corrections=[earlier("K", 5)])


def changes_to(lines, **terms):
    """A change for each of these lines, which are from a reply."""
    return [dict(terms, line_id=line["line_id"]) for line in lines]


class Books:
    """Each call returns its reply, or raises service.Refused."""

    def __init__(self, server, currency="EUR"):
        self.server = server
        _, self.accountant = server.hire("accountant")
        manager_id, self.manager = server.hire("manager")
        server.create(self.accountant, "/clients", {"name": "Acme", "address": "Berlin", "currency": currency})
        server.create(self.accountant, "/projects", {"name": "Portal", "client_id": 1, "manager_id": manager_id})

    def through(self, server):
        """The same books, by way of another copy of the server."""
        books = copy.copy(self)
        books.server = server
        return books

    def get(self, path):
        return self.server.call(self.manager, "GET", path, 200)

    def billing(self):
        return self.get("/reports/billing")["items"][0]

    def add_invoice_series(self, code):
        self.server.create(self.accountant, "/series", {"code": code, "kind": "invoice"})

    def invoice(self, lines, rate=4.25, **fields):
        return self.server.create(self.accountant, "/invoices", invoice_body(lines, rate) | fields)

    def bring_in(self, body):
        return self.server.create(self.accountant, "/invoices/import", body)

    def remove(self, invoice):
        self.server.call(self.accountant, "DELETE", f"/invoices/{invoice['id']}", 204)

    def request(self, changes):
        return self.server.create(self.manager, "/drafts", {"reason": "Hours", "changes": changes})

    def request_discount(self, invoices, amount=500):
        rebate = {"reason": "Rebate", "amount": amount, "invoice_ids": [invoice["id"] for invoice in invoices]}
        return self.server.create(self.manager, "/drafts/discount", rebate)

    def issue(self, draft):
        return self.server.create(self.accountant, f"/drafts/{draft['id']}/issue")
