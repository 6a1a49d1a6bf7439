#!/usr/bin/env python3
"""The largest discount takes a second or so on large books, with Postgres left to its own upkeep.

Each case takes minutes and needs an empty database, so the gate doesn't run them. From the project's
top, after `stet build`:

    for books in invoices imports mended; do
        DATA=$(mktemp -d) PORT=8080 PROGRAM=tmp/main kit/bin/with-database python3 slow/large_books.py $books
    done
"""
import sys
import time

sys.dont_write_bytecode = True
sys.path.append("test")
from support import races, service
from support.books import LINE, Books, halved_paper


def let_postgres_analyze():
    time.sleep(65)


def discount(books, discounted):
    draft = service.timed("request", books.request_discount, discounted, within=2.5)
    correction = service.timed("issue", books.issue, draft, within=2.5)
    difference = correction["total"]["difference"]
    return int(correction["number"].split("/")[2]), difference["net"], difference["net_pln"]


def invoices(books):
    first_ten = [books.invoice([LINE] * 500) for _ in range(120)][:10]
    let_postgres_analyze()
    assert discount(books, first_ten) == (1, -500, -2100)
    assert discount(books, first_ten)[:2] == (2, -500)

    for at in range(200):
        books.remove(books.bring_in(halved_paper(f"G{at}", 1)))
    let_postgres_analyze()
    assert discount(books, first_ten)[:2] == (3, -500)
    service.sql("analyze")
    assert discount(books, first_ten)[:2] == (4, -500)

    with races.importing([books], 1, lambda number: halved_paper(number, 20)):
        assert discount(books, first_ten)[:2] == (5, -500)


def imports(books):
    first_ten = [books.invoice([LINE] * 500) for _ in range(100)][:10]
    let_postgres_analyze()
    papers = [books.bring_in(halved_paper(f"G{at}", 1)) for at in range(5000)]
    let_postgres_analyze()
    assert discount(books, first_ten) == (1, -500, -2100)
    assert discount(books, papers) == (2, -500, -2150)


def mended(books):
    for paper in [books.bring_in(halved_paper(f"G{at}", 100)) for at in range(400)]:
        books.remove(paper)
    first_fifty = [books.bring_in(halved_paper(f"G{at}", 100)) for at in range(400)][:50]
    let_postgres_analyze()
    assert discount(books, first_fifty)[:2] == (1, -500)
    service.sql("analyze")
    assert discount(books, first_fifty)[:2] == (2, -500)


with service.running() as server:
    {"invoices": invoices, "imports": imports, "mended": mended}[sys.argv[1]](Books(server))
