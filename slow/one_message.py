#!/usr/bin/env python3
# Sends the largest files whose rows are all about one message, as a faulty export's might be. It
# takes some seven minutes, and needs what test/harness.py does.
import sys
from pathlib import Path

sys.path.insert(0, str(Path(__file__).resolve().parent.parent / "test"))
from harness import PORTS, call, files, servers_on, set_up

ATTEMPTS = "/campaigns/1/attempts"
WITHDRAWALS = "/campaigns/1/withdrawn-attempts"
WHEN = "2027-03-01T09:00:00Z"


def fill_one_file(path, rows):
    """Uploads as many of the rows as fit in a file, and returns how many that was."""
    return call("POST", *next(files(path, rows)))["added"]


def withdraw(rows):
    return call("POST", *next(files(WITHDRAWALS, rows)))["withdrawn"]


def attempts_shown_for(message):
    return call("GET", f"/campaigns/1/messages/{message}")["attempts"]


def retry_on_every_line():
    attempts = [f"retried,255,d,{n},{WHEN}" for n in range(300_000)]
    count = fill_one_file(ATTEMPTS, list(attempts))
    assert len(attempts_shown_for("retried")) == count
    assert withdraw(attempts) == count


def report_one_attempt_on_every_line():
    fill_one_file(ATTEMPTS, [f"reported,255,d,b,{WHEN}"])
    receipts = [f"b,{n % 255 + 1},failed,{2000 + n // 255}{WHEN[4:]}" for n in range(300_000)]
    count = fill_one_file("/carriers/1/receipts", receipts)
    timely = [row for row in receipts[:count] if row.split(",")[3] >= WHEN]
    assert len(attempts_shown_for("reported")[0]["receipts"]) == len(timely)


def settle_every_line(items):
    """Each of these lines of invoice 2 is disputed for 1.00."""
    path = "/invoices/2/carrier-credits"
    fill_one_file(path, [f"{note},{items[0]},0" for note in range(700_000)])
    credited = fill_one_file(path, [f"N,{item},0.5" for item in items])
    assert call("POST", "/invoices/2/write-offs")["amount"] * 2 == 2 * len(items) - credited
    assert call("GET", "/campaigns/1/margin")["totals"]["recovered"] * 2 == credited


def bill_one_attempt_on_every_line():
    fill_one_file(ATTEMPTS, [f"billed,255,d,a,{WHEN}"])
    total, lines = 0, [f"{item},a,1,1" for item in range(1, 700_000)]
    call("POST", "/carriers/1/invoices", {"number": "N2"})
    for invoice in (1, 2):
        count = fill_one_file(f"/invoices/{invoice}/lines", lines)
        total += count
    assert len(attempts_shown_for("billed")[0]["invoice_lines"]) == total
    assert call("POST", "/invoices/2/disputes")["amount"] == count
    settle_every_line([line.split(",")[0] for line in lines[:count]])

    call("POST", "/invoices/1/cancel")
    assert call("POST", "/invoices/2/disputes")["amount"] == -255

    assert withdraw([f"billed,255,d,a,{WHEN}"]) == 1
    assert call("GET", "/invoices/2")["totals"]["disputed"] == count


with servers_on(PORTS[:1]):
    set_up(price=5, routes=[("d", "sent", 1)])
    retry_on_every_line()
    report_one_attempt_on_every_line()
    bill_one_attempt_on_every_line()
