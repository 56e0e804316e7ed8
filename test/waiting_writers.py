#!/usr/bin/env python3
# Checks that a read doesn't wait, even if more writers are waiting for their turn than the server
# has connections, and that each of those is then served.
import os
import subprocess
import time
from concurrent.futures import ThreadPoolExecutor
from contextlib import contextmanager

from harness import PORTS, add_campaign_and_invoice, add_carrier, add_customer, call, send, servers_on, sql

TURN_LOCK = 0x5E771E  # As in src/access.stet.
WRITERS = 20


def wait_for_lock(is_granted):
    deadline = time.monotonic() + 60
    while not sql(f"""
            select 1 from pg_locks join pg_database on pg_database.oid = database
            where datname = current_database() and objid = {TURN_LOCK} and granted = {is_granted}"""):
        assert time.monotonic() < deadline, "nobody asked for the turn"
        time.sleep(0.05)


@contextmanager
def turn_held():
    """Keeps the turn, as a long upload to another copy of the server would."""
    with subprocess.Popen(["psql", "-Xq", os.environ["DATABASE_URL"]], stdin=subprocess.PIPE, text=True) as holder:
        print(f"select pg_advisory_lock({TURN_LOCK}) \\gset", file=holder.stdin, flush=True)
        wait_for_lock(is_granted=True)
        yield


def write(path, rows):
    """Uploads the rows, or sends no body if there's no file to send."""
    return call("POST", path) if rows is None else send(path, rows)


with servers_on(PORTS[:1]), ThreadPoolExecutor(WRITERS + 1) as callers:
    add_customer(price=5)
    add_carrier("MTN", [("d", "sent", 1)])
    ids = range(1, WRITERS + 1)
    for n in ids:
        add_campaign_and_invoice(f"{n}")
        send(f"/campaigns/{n}/attempts", [f"m,1,d,r{n},2027-03-01T09:00:00Z"])

    for path, rows in [
        ("/invoices/{}/lines", ["1,a,1,3"]),
        ("/campaigns/{}/credit-notes", None),
        ("/invoices/{}/disputes", None),
        ("/invoices/{}/write-offs", None),
        ("/invoices/{}/carrier-credits", ["CN1,1,1"]),
        ("/invoices/{}/cancel", None),
        ("/campaigns/{}/withdrawn-attempts", []),
    ]:
        with turn_held():
            writes = [callers.submit(write, path.format(n), rows) for n in ids]
            wait_for_lock(is_granted=False)
            time.sleep(1)  # For the rest to arrive.
            read = callers.submit(call, "GET", "/campaigns/1/margin")
            assert read.result(timeout=20)["cost"] == 1
            assert not any(each.done() for each in writes)
        for each in writes:
            each.result()
