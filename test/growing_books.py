#!/usr/bin/env python3
"""What a discount costs Postgres goes by its own lines, however the books have grown.

Postgres plans by its statistics, so each shape of books is tried before and after it has renewed
them. The cost is counted and not timed, so that a plan which would be too slow on far larger books
shows on these, and on a busy machine.
"""
import sys
import time

sys.dont_write_bytecode = True
from support import service
from support.books import LINE, Books, halved_paper

TABLES = ["document", "invoice", "line", "line_state", "draft", "draft_line", "correction", "removal"]
LINES = 1000  # in each discount
MOST_READS = 300  # for each of them. On new books it's about 160.
too_costly = []


def reads_so_far():
    """Pages and index entries. A session has reported its own once it has ended."""
    sessions = """
        select count(*) from pg_stat_activity
        where datname = current_database() and backend_type = 'client backend'"""
    deadline = time.monotonic() + 30
    while service.sql(sessions) != "1":
        assert time.monotonic() < deadline, "the server's sessions didn't end"
    return int(service.sql("""
        select (select sum(idx_tup_read) from pg_stat_user_indexes)
            + sum(heap_blks_hit + heap_blks_read) + sum(idx_blks_hit + idx_blks_read)
        from pg_statio_user_tables"""))


def try_discount(what, discounted):
    before = reads_so_far()
    with service.running():
        assert len(books.issue(books.request_discount(discounted))["lines"]) == LINES
    reads = (reads_so_far() - before) // LINES
    print(f"{what}: {reads} reads for each line")
    if reads > MOST_READS:
        too_costly.append(what)


def try_shape(shape, discounted):
    try_discount(f"{shape}, at once", discounted)

    # This is what autovacuum would do within a minute.
    changed = service.sql("""
        select string_agg(pg_class.relname, ', ') from pg_stat_user_tables join pg_class on oid = relid
        where n_mod_since_analyze > 50 + reltuples / 10""")
    service.sql(f"analyze {changed}")
    try_discount(f"{shape}, a minute later", discounted)


with service.running() as server:
    books = Books(server)
    service.sql(";".join(f"alter table {table} set (autovacuum_enabled = false)" for table in TABLES))
    long_invoices = [books.invoice([LINE] * 500) for _ in range(30)][-2:]
try_shape("long invoices", long_invoices)

with service.running():
    short_imports = [books.bring_in(halved_paper(f"Short {at}", 1)) for at in range(LINES)]
try_shape("short imports", short_imports)

with service.running():
    for mistyped in [books.bring_in(halved_paper(f"Mended {at}", 100)) for at in range(30)]:
        books.remove(mistyped)
        books.request_discount(long_invoices[:1])
    mended = [books.bring_in(halved_paper(f"Mended {at}", 100)) for at in range(10)]
try_shape("removed imports and pending drafts", mended)

service.sql("analyze " + ", ".join(TABLES))
try_discount("analyzed by hand", mended)
assert not too_costly, too_costly
