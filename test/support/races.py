"""Has several callers write to the books at once."""
import contextlib
import itertools
import threading
import time
from concurrent.futures import ThreadPoolExecutor

from . import service
from .books import Books


@contextlib.contextmanager
def two_copies(currency="EUR", **settings):
    """Starts two copies of the server, and yields the same books through each."""
    with service.running(0, **settings) as first, service.running(1, **settings) as second:
        books = Books(first, currency)
        yield [books, books.through(second)]


def race(copies, writes, first_waits=0):
    """Calls the writes at once, giving them the copies in turn. Returns their outcomes, in order."""
    start = threading.Barrier(len(writes))

    def send(caller):
        start.wait()
        time.sleep(first_waits if caller == 0 else 0)
        return service.outcome(writes[caller], copies[caller % len(copies)])

    with ThreadPoolExecutor(len(writes)) as pool:
        return tuple(pool.map(send, range(len(writes))))


@contextlib.contextmanager
def importing(copies, callers, paper_for):
    """Has each caller import with no pause until the block ends, and for five imports more.

    `paper_for` makes an import from its number. Every one has to be saved.
    """
    has_begun, is_over = threading.Event(), threading.Event()

    def keep_importing(caller):
        left = 5
        for turn in itertools.count():
            copies[caller % len(copies)].bring_in(paper_for(f"Meanwhile {caller}.{turn}"))
            has_begun.set()
            left -= is_over.is_set()
            if left == 0:
                return

    with ThreadPoolExecutor(callers) as pool:
        importers = [pool.submit(keep_importing, caller) for caller in range(callers)]
        try:
            assert has_begun.wait(60)
            yield
        finally:
            is_over.set()
        for importer in importers:
            importer.result()


def slow_down(drafts, seconds):
    """Makes each try at issuing one of these drafts take that much longer."""
    ids = ", ".join(str(draft["id"]) for draft in drafts)
    service.sql(f"""
        create sequence slow_tries;
        create function dawdle() returns trigger language plpgsql as $$
        begin
            perform nextval('slow_tries'), pg_sleep({seconds});
            return null;
        end $$;
        create trigger dawdle after insert on correction
            for each row when (new.draft_id in ({ids})) execute function dawdle()""")


def slow_tries():
    """How many of those tries have begun."""
    return int(service.sql("select case when is_called then last_value else 0 end from slow_tries"))
