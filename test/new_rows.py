#!/usr/bin/env python3
# Until Postgres next analyzes a table, it takes a new campaign, carrier, invoice or note to have
# one row, and may plan to read all of them again for each row or page. In a large table that can be
# weeks. This counts the rows that the database reads, which unlike a time is the same on any machine.
import os
import subprocess
import time

from harness import PORTS, call, files, servers_on

MESSAGES = 4000
MOST_READ = 10 * MESSAGES
WHEN = "2027-03-01T09:00:00Z"


def sql(statement):
    return subprocess.check_output(["psql", "-XAtc", statement, os.environ["DATABASE_URL"]], text=True).strip()


def rows_read_so_far():
    # A connection's counts are sure to be in once it has ended.
    others = """
        select count(*) from pg_stat_activity
        where datname = current_database() and backend_type = 'client backend' and pid <> pg_backend_pid()"""
    while sql(others) != "0":
        time.sleep(0.05)
    return int(sql("""
        select (select sum(seq_tup_read) from pg_stat_user_tables) + (select sum(idx_tup_read) from pg_stat_user_indexes)"""))


def upload(path, header, rows):
    for file in files(path, header, rows):
        call("POST", *file)


def settle(n):
    """Adds carrier, campaign, invoice, note and notice n. Every other message is lost, and all are billed."""
    call("POST", "/carriers", {"name": f"{n}"})
    call("POST", f"/carriers/{n}/routes", {"name": f"{n}", "rule": "delivered", "price_per_part": 2})
    call("POST", "/campaigns", {"name": f"{n}", "contract_id": 1})
    call("POST", f"/carriers/{n}/invoices", {"number": "N1"})
    each = range(1, MESSAGES + 1)
    upload(f"/campaigns/{n}/attempts", "message,parts,route,reference,sent_at", [f"m{i},1,{n},r{i},{WHEN}" for i in each])
    upload(f"/carriers/{n}/receipts", "reference,part,status,reported_at",
           [f"r{i},1,{'failed' if i % 2 else 'delivered'},{WHEN}" for i in each])
    upload(f"/invoices/{n}/lines", "item,reference,parts,amount", [f"{i},r{i},1,2" for i in each])
    call("POST", f"/campaigns/{n}/credit-notes")
    call("POST", f"/invoices/{n}/disputes")


def count_items(path):
    count, after = 0, ""
    while after is not None:
        page = call("GET", f"{path}{'&' if '?' in path else '?'}limit=100&after={after}")
        count, after = count + len(page["items"]), page.get("next")
    return count


def rows_read_to_list(path, items):
    before = rows_read_so_far()
    with servers_on(PORTS[:1]):
        assert count_items(path) == items, path
    return rows_read_so_far() - before


with servers_on(PORTS[:1]):
    for table in sql("select relname from pg_stat_user_tables").split():
        sql(f"alter table {table} set (autovacuum_enabled = false)")
    call("POST", "/customers", {"name": "Eko Bank"})
    call("POST", "/customers/1/contracts", {"name": "2027", "rule": "delivered", "price_per_part": 5})
    settle(1)
    sql("analyze")
    settle(2)

lists = {
    "/carriers/2/unmatched-receipts": 0,
    "/credit-notes/2/lines": MESSAGES // 2,
}
read = {path: rows_read_to_list(path, items) for path, items in lists.items()}
print(read)
assert all(0 < count <= MOST_READ for count in read.values()), read
