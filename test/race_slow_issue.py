#!/usr/bin/env python3
"""A correction that's slow to save gets its turn, while a caller imports with no pause."""
import sys

sys.dont_write_bytecode = True
from support import service
from support.books import Books

with service.running() as server:
    books = Books(server)
    draft = books.request_discount([books.invoice(500)])

    # The largest takes this long on a slow or a busy machine.
    service.sql("""
        create function dawdle() returns trigger language plpgsql as $$
        begin
            perform pg_sleep(3);
            return null;
        end $$;
        create trigger dawdle after insert on correction execute function dawdle()""")

    with books.importing():
        assert books.issue(draft)["number"].endswith("/1")
