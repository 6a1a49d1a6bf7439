#!/usr/bin/env python3
"""A correction that's slow to save gets its turn, while a caller imports with no pause.

Every other write to the books waits for it. If they overtook it, it would lose its work, and Postgres
would keep their read locks for as long as it's open. It has room for those of a few hundred imports.
"""
import sys
from concurrent.futures import ThreadPoolExecutor

sys.dont_write_bytecode = True
from support import service
from support.books import Books


def slow_tries():
    return int(service.sql("select case when is_called then last_value else 0 end from slow_tries"))


with service.running() as server, ThreadPoolExecutor(8) as pool:
    books = Books(server)
    draft = books.request_discount([books.invoice(500)])

    other = books.invoice(1)
    other_draft = books.request_discount([books.invoice(1)])
    mistyped = books.bring_in("Mistyped", 1)
    line_id = server.get(books.manager, f"/invoices/{other}")["lines"][0]["line_id"]
    change = {"reason": "Hours", "changes": [{"line_id": line_id, "quantity": 5}]}
    writes = {
        "invoice": lambda: books.invoice(1),
        "import": lambda: books.bring_in("Late", 1),
        "removal": lambda: books.remove(mistyped),
        "change": lambda: server.create(books.manager, "/drafts", change),
        "discount": lambda: books.request_discount([other]),
        "correction": lambda: books.issue(other_draft),
    }

    def overtakes(write):
        write()
        return server.get(books.manager, f"/drafts/{draft['id']}")["status"] != "issued"

    # The largest takes this long on a slow or a busy machine.
    service.sql(f"""
        create sequence slow_tries;
        create function dawdle() returns trigger language plpgsql as $$
        begin
            perform nextval('slow_tries'), pg_sleep(3);
            return null;
        end $$;
        create trigger dawdle after insert on correction
            for each row when (new.draft_id = {draft['id']}) execute function dawdle()""")

    with books.importing():
        correction = pool.submit(books.issue, draft)
        while slow_tries() == 0 and not correction.done():
            pass

        overtook = [name for name, did in zip(writes, pool.map(overtakes, writes.values())) if did]
        assert not overtook, overtook
        assert correction.result()["number"].endswith("/1")
        assert slow_tries() == 1
