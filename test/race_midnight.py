#!/usr/bin/env python3
"""Six callers invoice and correct through two copies, while the database's clock passes 200 midnights."""
import collections
import os
import sys
from concurrent.futures import ThreadPoolExecutor

sys.dont_write_bytecode = True
from support import service

LINE = {"description": "Work", "quantity": 10, "unit_price": 100, "tax": "vat_23"}
FIRST_DAY, LAST_DAY = "2027-09-01", "2028-03-20"


def start_clock():
    """The server's now() is this one, which runs at ten days a second."""
    service.sql(f"""
        create or replace function public.now() returns timestamptz language sql stable
        return '{FIRST_DAY}Z'::timestamptz + (pg_catalog.now() - '{service.sql("select now()")}') * 864000""")


start_clock()
plain_url = os.environ["DATABASE_URL"]
os.environ["DATABASE_URL"] += ("&" if "?" in plain_url else "?") + "options=-c%20search_path%3Dpublic,pg_catalog"

with service.running(0) as first, service.running(1) as second, ThreadPoolExecutor(6) as pool:
    os.environ["DATABASE_URL"] = plain_url
    accountant, manager = first.set_up_firm("PLN")

    def keep_issuing(caller):
        server, documents = [first, second][caller % 2], []
        while not documents or documents[-1]["issued_on"] < LAST_DAY:
            invoice = server.create(accountant, "/invoices", service.invoice(1, [LINE]))
            change = {"line_id": invoice["lines"][0]["line_id"], "quantity": 5}
            draft = server.create(manager, "/drafts", {"reason": "Hours", "changes": [change]})
            documents += [invoice, server.create(accountant, f"/drafts/{draft['id']}/issue")]
        return documents

    start_clock()
    runs = collections.defaultdict(list)
    for documents in pool.map(keep_issuing, range(6)):
        for document in documents:
            series, year, sequence = document["number"].split("/")
            assert document["issued_on"].startswith(year), document
            runs[series, year].append((int(sequence), document["issued_on"]))

    assert set(runs) == {(series, year) for series in ["FV", "KOR"] for year in ["2027", "2028"]}
    for name, run in runs.items():
        run.sort()
        print(name, len(run))
        assert [sequence for sequence, _ in run] == list(range(1, len(run) + 1)), name
        fallen = [(earlier, later) for earlier, later in zip(run, run[1:]) if later[1] < earlier[1]]
        assert not fallen, (name, fallen)
