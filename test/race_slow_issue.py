#!/usr/bin/env python3
"""A correction that's slow to save gets its turn, while a caller imports with no pause.

Every other write to the books waits for it. If they overtook it, it would lose its work, and Postgres
would keep their read locks for as long as it's open. It has room for those of a few hundred imports.
"""
import sys
from concurrent.futures import ThreadPoolExecutor

sys.dont_write_bytecode = True
from support import races, service
from support.books import LINE, Books, changes_to, halved_paper

with service.running() as server, ThreadPoolExecutor(8) as pool:
    books = Books(server)
    draft = books.request_discount([books.invoice([LINE] * 500)])

    other = books.invoice([LINE])
    other_draft = books.request_discount([books.invoice([LINE])])
    mistyped = books.bring_in(halved_paper("Mistyped", 1))
    writes = {
        "invoice": lambda: books.invoice([LINE]),
        "import": lambda: books.bring_in(halved_paper("Late", 1)),
        "removal": lambda: books.remove(mistyped),
        "change": lambda: books.request(changes_to(other["lines"], quantity=5)),
        "discount": lambda: books.request_discount([other]),
        "correction": lambda: books.issue(other_draft),
    }

    def overtakes(write):
        write()
        return books.get(f"/drafts/{draft['id']}")["status"] != "issued"

    # The largest takes this long on a slow or a busy machine.
    races.slow_down([draft], seconds=3)

    with races.importing([books], 1, lambda number: halved_paper(number, 20)):
        correction = pool.submit(books.issue, draft)
        while races.slow_tries() == 0 and not correction.done():
            pass

        overtook = [name for name, did in zip(writes, pool.map(overtakes, writes.values())) if did]
        assert not overtook, overtook
        assert correction.result()["number"].endswith("/1")
        assert races.slow_tries() == 1
