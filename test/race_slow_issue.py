#!/usr/bin/env python3
"""A correction that's slow to save gets its turn, while a caller imports with no pause.

Other writes wait for it. If they overtook it, it would lose its work, and Postgres would have to keep
their read locks for as long as it's open. There's only room for those of a few hundred imports.
"""
import sys
from concurrent.futures import ThreadPoolExecutor

sys.dont_write_bytecode = True
from support import service
from support.books import Books


def slow_tries():
    return int(service.sql("select case when is_called then last_value else 0 end from slow_tries"))


with service.running() as server, ThreadPoolExecutor(8) as pool:
    books = Books(server)
    draft = books.request_discount([books.invoice(500)])

    writes = {"import": lambda: books.bring_in("Late", 1)}

    def overtakes(write):
        write()
        return server.get(books.manager, f"/drafts/{draft['id']}")["status"] != "issued"

    # The largest takes this long on a slow or a busy machine.
    service.sql(f"""
        create sequence slow_tries;
        create function dawdle() returns trigger language plpgsql as $$
        begin
            perform nextval('slow_tries'), pg_sleep(3);
            return null;
        end $$;
        create trigger dawdle after insert on correction
            for each row when (new.draft_id = {draft['id']}) execute function dawdle()""")

    with books.importing():
        correction = pool.submit(books.issue, draft)
        while slow_tries() == 0 and not correction.done():
            pass

        overtook = [name for name, did in zip(writes, pool.map(overtakes, writes.values())) if did]
        assert not overtook, overtook
        assert correction.result()["number"].endswith("/1")
        assert slow_tries() == 1
