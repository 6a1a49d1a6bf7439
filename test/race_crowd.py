#!/usr/bin/env python3
"""Twenty callers import through two copies with no pause, during slow corrections and after them.

A write loses its turn many times in such a crowd, and still has to be saved.
"""
import itertools
import sys
import threading
from concurrent.futures import ThreadPoolExecutor

sys.dont_write_bytecode = True
from support import service
from support.books import LINE, Books

CALLERS = 20

with service.running(0) as first, service.running(1) as second, ThreadPoolExecutor(CALLERS) as pool:
    books = Books(first)
    drafts = [books.request_discount([books.invoice(100)]) for _ in range(3)]
    service.sql("""
        create function dawdle() returns trigger language plpgsql as $$
        begin
            perform pg_sleep(1);
            return null;
        end $$;
        create trigger dawdle after insert on correction execute function dawdle()""")
    is_over = threading.Event()

    def keep_importing(caller):
        """Goes on for five imports after the last correction."""
        left = 5
        for turn in itertools.count():
            paper = service.old_invoice(f"{caller}.{turn}", 4.3215, [LINE], 1230)
            [first, second][caller % 2].create(books.accountant, "/invoices/import", paper)
            left -= is_over.is_set()
            if left == 0:
                return

    importers = [pool.submit(keep_importing, caller) for caller in range(CALLERS)]
    try:
        assert [books.issue(draft)["number"].split("/")[2] for draft in drafts] == ["1", "2", "3"]
    finally:
        is_over.set()

    for importer in importers:
        importer.result()
