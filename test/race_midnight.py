#!/usr/bin/env python3
"""Six callers invoice and correct through two copies, while the database's clock passes 200 midnights."""
import collections
import os
import sys
from concurrent.futures import ThreadPoolExecutor

sys.dont_write_bytecode = True
from support import races, service
from support.books import LINE, changes_to

FIRST_DAY, LAST_DAY = "2027-09-01", "2028-03-20"


def start_clock():
    """The server's now() is this one, which runs at ten days a second."""
    service.sql(f"""
        create or replace function public.now() returns timestamptz language sql stable
        return '{FIRST_DAY}Z'::timestamptz + (pg_catalog.now() - '{service.sql("select now()")}') * 864000""")


start_clock()
url = os.environ["DATABASE_URL"]
url += ("&" if "?" in url else "?") + "options=-c%20search_path%3Dpublic,pg_catalog"

with races.two_copies("PLN", DATABASE_URL=url) as copies, ThreadPoolExecutor(6) as pool:

    def keep_issuing(caller):
        books, documents = copies[caller % 2], []
        while not documents or documents[-1]["issued_on"] < LAST_DAY:
            invoice = books.invoice([LINE], rate=1)
            documents += [invoice, books.issue(books.request(changes_to(invoice["lines"], quantity=5)))]
        return documents

    start_clock()
    runs = collections.defaultdict(list)
    for documents in pool.map(keep_issuing, range(6)):
        for document in documents:
            series, year, sequence = document["number"].split("/")
            assert document["issued_on"].startswith(year), document
            runs[series, year].append((int(sequence), document["issued_on"]))

    assert set(runs) == {(series, year) for series in ["FV", "KOR"] for year in ["2027", "2028"]}
    for name, run in runs.items():
        run.sort()
        print(name, len(run))
        assert [sequence for sequence, _ in run] == list(range(1, len(run) + 1)), name
        fallen = [(earlier, later) for earlier, later in zip(run, run[1:]) if later[1] < earlier[1]]
        assert not fallen, (name, fallen)
