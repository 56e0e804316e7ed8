#!/usr/bin/env python3
# Until Postgres next analyzes a table, it takes a new campaign, carrier, invoice or note to have
# one row, and may plan to read all of them again for each row or page. In a large table that can be
# weeks. This counts the rows that the database reads, which unlike a time is the same on any machine.
import time

from harness import PORTS, add_campaign_and_invoice, add_carrier, add_customer, call, count_items, send, servers_on, sql

MESSAGES = 4000
WHEN = "2027-03-01T09:00:00Z"


def rows_read_so_far():
    # A connection's counts are sure to be in once it has ended.
    others = """
        select count(*) from pg_stat_activity
        where datname = current_database() and backend_type = 'client backend' and pid <> pg_backend_pid()"""
    while sql(others) != "0":
        time.sleep(0.05)
    return int(sql("""
        select (select sum(seq_tup_read) from pg_stat_user_tables) + (select sum(idx_tup_read) from pg_stat_user_indexes)"""))


def send_attempts(n, messages, to="attempts"):
    send(f"/campaigns/{n}/{to}", [f"m{i},1,{n},r{i},{WHEN}" for i in messages])


def withdraw(n, messages):
    send_attempts(n, messages, to="withdrawn-attempts")


def send_receipts(n, messages):
    rows = [f"r{i},1,{'failed' if i % 2 else 'delivered'},{WHEN}" for i in messages]
    send(f"/carriers/{n}/receipts", rows)


def send_lines(n, messages):
    send(f"/invoices/{n}/lines", [f"{i},r{i},1,2" for i in messages])


def send_credits(n, messages):
    send(f"/invoices/{n}/carrier-credits", [f"CN1,{i},1" for i in messages])


UPLOADS = [send_attempts, send_receipts, send_lines]


def settle(n):
    """Adds carrier, campaign, invoice, note and notice n. Every other message is lost, and all are billed."""
    add_carrier(f"{n}", [(f"{n}", "delivered", 2)])
    add_campaign_and_invoice(f"{n}", carrier=n)
    for upload in UPLOADS:
        upload(n, range(1, MESSAGES + 1))
    call("POST", f"/campaigns/{n}/credit-notes")
    call("POST", f"/invoices/{n}/disputes")


def read_list(path, items):
    count = count_items(f"{path}{'&' if '?' in path else '?'}limit=100")
    assert count == items, (path, count)


too_many = []


def expect_to_read(most, action, *arguments):
    before = rows_read_so_far()
    with servers_on(PORTS[:1]):
        action(*arguments)
    read = rows_read_so_far() - before
    print(f"{read:9} rows  {action.__name__}{arguments}")
    if not 0 < read <= most:
        too_many.append((action.__name__, arguments, read))


with servers_on(PORTS[:1]):
    for table in sql("select relname from pg_stat_user_tables").split():
        sql(f"alter table {table} set (autovacuum_enabled = false)")
    add_customer(price=5)
    settle(1)
    send_credits(1, range(1, MESSAGES + 1))
    call("POST", "/invoices/1/write-offs")
    sql("analyze")

expect_to_read(100 * MESSAGES, settle, 2)
expect_to_read(50 * MESSAGES, send_credits, 2, range(1, MESSAGES + 1))
expect_to_read(50 * MESSAGES, call, "POST", "/invoices/2/write-offs")
for path, items in [
    ("/campaigns/2/messages", MESSAGES),
    ("/campaigns/2/messages?outcome=failed", MESSAGES // 2),
    ("/campaigns/2/messages?outcome=pending", 0),
    ("/carriers/2/unmatched-receipts", 0),
    ("/invoices/2/lines", MESSAGES),
    ("/invoices/2/lines?disputed=true", MESSAGES // 2),
    ("/credit-notes/2/lines", MESSAGES // 2),
    ("/disputes/2/lines", MESSAGES // 2),
    ("/invoices/2/lines?open=false", MESSAGES),
    ("/invoices/2/lines?open=true", 0),
    ("/invoices/2/carrier-credits", MESSAGES),
    ("/invoices/2/write-offs", 1),
    ("/write-offs/2/lines", MESSAGES // 2),
]:
    expect_to_read(10 * MESSAGES, read_list, path, items)
for path in ["/campaigns/2/margin", "/margins", "/invoices/2"]:
    expect_to_read(10 * MESSAGES, call, "GET", path)

# What's about a few messages mustn't read the rest. Half of each file is sent for the second time.
expect_to_read(MESSAGES // 2, call, "GET", "/campaigns/2/messages/m1")
for upload in [*UPLOADS, send_credits]:
    expect_to_read(MESSAGES // 2, upload, 2, range(MESSAGES - 9, MESSAGES + 11))
expect_to_read(MESSAGES // 2, withdraw, 2, range(MESSAGES + 1, MESSAGES + 21))

expect_to_read(100 * MESSAGES, call, "POST", "/invoices/2/cancel")

expect_to_read(100 * MESSAGES, withdraw, 2, range(1, MESSAGES + 1))
expect_to_read(10 * MESSAGES, read_list, "/campaigns/2/withdrawn-attempts", MESSAGES + 10)
expect_to_read(10 * MESSAGES, read_list, "/campaigns/2/messages", 0)
expect_to_read(100 * MESSAGES, call, "POST", "/campaigns/2/credit-notes")

# An upload looks for its rows among the withdrawals, and mustn't read the rest.
expect_to_read(MESSAGES // 2, send_attempts, 2, range(MESSAGES + 11, MESSAGES + 31))
expect_to_read(100 * MESSAGES, send_attempts, 2, range(1, MESSAGES + 1), "attempts?restore=true")
expect_to_read(20 * MESSAGES, send_attempts, 2, range(1, MESSAGES + 1))
assert not too_many, too_many
