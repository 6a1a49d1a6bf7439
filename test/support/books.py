"""Fills the books of project 1, with lines that are each 10 hours at 100."""
import contextlib
import itertools
import threading
from concurrent.futures import ThreadPoolExecutor

from . import service

LINE = {"description": "Work", "quantity": 10, "unit_price": 100, "tax": "vat_23"}
HALVED = {"number": "K", "issued_on": "2020-05-01", "changes": [{"position": 1, "quantity": 5}]}


class Books:
    def __init__(self, server):
        self.server = server
        self.accountant, self.manager = server.set_up_firm()

    def invoice(self, size):
        return self.server.create(self.accountant, "/invoices", service.invoice(4.25, [LINE] * size))["id"]

    def bring_in(self, number, size):
        """Imports an invoice whose first line was later halved."""
        paper = dict(service.old_invoice(number, 4.3215, [LINE] * size, 1230 * size), corrections=[HALVED])
        return self.server.create(self.accountant, "/invoices/import", paper)["id"]

    def remove(self, invoice_id):
        assert self.server.call(self.accountant, "DELETE", f"/invoices/{invoice_id}")[0] == 204

    def request_discount(self, invoice_ids):
        rebate = {"reason": "Rebate", "amount": 500, "invoice_ids": invoice_ids}
        return self.server.create(self.manager, "/drafts/discount", rebate)

    def issue(self, draft):
        return self.server.create(self.accountant, f"/drafts/{draft['id']}/issue")

    @contextlib.contextmanager
    def importing(self):
        """Has one caller import with no pause until the block ends. Every import has to be saved."""
        has_begun, is_over = threading.Event(), threading.Event()

        def keep_importing():
            for turn in itertools.count():
                self.bring_in(f"Meanwhile {turn}", 20)
                has_begun.set()
                if is_over.is_set():
                    return

        with ThreadPoolExecutor(1) as pool:
            importer = pool.submit(keep_importing)
            try:
                assert has_begun.wait(60)
                yield
            finally:
                is_over.set()
            importer.result()
