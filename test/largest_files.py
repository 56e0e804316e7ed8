#!/usr/bin/env python3
# Sends the largest files that the server takes through two real copies of it, at the same time, and
# checks the totals. MESSAGES is a multiple of 4, and REFERENCE_SIZE is the longest allowed, so that
# few rows fill a file.
import os
from concurrent.futures import ThreadPoolExecutor

from harness import PORTS, call, count_items, files, send, send_new, servers_on, set_up

MESSAGES = int(os.environ.get("MESSAGES", 40_000))
FOURS = MESSAGES // 4
REFERENCE_SIZE = int(os.environ.get("REFERENCE_SIZE", 200))
WHEN = "2027-03-01T09:00:00+01:00"


def make_rows():
    """Each message has two parts. Of every four, two arrive, one arrives on a retry, and one is lost.
    The carrier bills every first attempt, delivered or not, and none of the retries."""
    attempts, receipts, lines = [], [], []
    for n in range(MESSAGES):
        first, retry = f"d{n}".ljust(REFERENCE_SIZE, "x"), f"b{n}".ljust(REFERENCE_SIZE, "x")
        attempts.append(f"m{n},2,direct,{first},{WHEN}")
        receipts += [f"{first},1,delivered,{WHEN}", f"{first},2,{'delivered' if n % 4 < 2 else 'expired'},{WHEN}"]
        lines.append(f"{n + 1},{first},2,4.50")
        if n % 4 == 2:
            attempts.append(f"m{n},2,backup,{retry},{WHEN}")
            receipts += [f"{retry},{part},delivered,{WHEN}" for part in (1, 2)]
    return attempts, receipts, lines


def upload_through_both_copies(attempts, receipts, lines):
    """Returns the first file of attempts."""
    uploads = [
        *files("/campaigns/1/attempts", attempts),
        *files("/carriers/1/receipts", receipts),
        *files("/invoices/1/lines", lines),
    ]
    with ThreadPoolExecutor(4) as senders:
        replies = senders.map(lambda i: call("POST", *uploads[i], port=PORTS[i % 2]), range(len(uploads)))
        assert sum(reply["added"] for reply in replies) == len(attempts) + len(receipts) + len(lines)
    assert call("POST", *uploads[0])["added"] == 0
    return uploads[0]


def refund_and_dispute():
    margin = call("GET", "/campaigns/1/margin")
    assert margin["messages"] == {"delivered": 3 * FOURS, "failed": FOURS, "pending": 0}, margin
    assert (margin["revenue"], margin["cost"], margin["margin"]) == (30 * FOURS, 15 * FOURS, 15 * FOURS), margin
    assert call("POST", "/campaigns/1/credit-notes")["amount"] == 10 * FOURS
    assert call("POST", "/invoices/1/disputes")["amount"] == 9 * FOURS
    assert count_items("/credit-notes/1/lines") == FOURS
    assert count_items("/disputes/1/lines") == 2 * FOURS
    assert count_items("/campaigns/1/messages") == MESSAGES
    assert [len(each["receipts"]) for each in call("GET", "/campaigns/1/messages/m2")["attempts"]] == [2, 2]
    assert count_items("/carriers/1/unmatched-receipts") == 0


def credit_and_write_off():
    """The carrier credits 1.00 on every line, disputed or not, and the rest is written off."""
    credits = [f"{'CN'.ljust(REFERENCE_SIZE, 'x')},{n + 1},1" for n in range(MESSAGES)]
    send_new("/invoices/1/carrier-credits", credits)
    assert count_items("/invoices/1/carrier-credits") == MESSAGES
    assert call("POST", "/invoices/1/write-offs")["amount"] == 7 * FOURS
    assert count_items("/write-offs/1/lines") == 2 * FOURS
    totals = call("GET", "/invoices/1")["totals"]
    assert (totals["recovered"], totals["overcredited"], totals["open"]) == (2 * FOURS, 2 * FOURS, 0), totals
    assert totals["payable"] == 16 * FOURS, totals
    assert call("GET", "/campaigns/1/margin")["cost"] == 22 * FOURS


def cancel():
    call("POST", "/invoices/1/cancel")
    assert call("POST", "/invoices/1/disputes")["amount"] == -9 * FOURS
    assert call("GET", "/margins")["items"][0]["totals"]["not_invoiced"] == 15 * FOURS


def withdraw(attempts):
    replies = send("/campaigns/1/withdrawn-attempts", attempts)
    assert sum(reply["withdrawn"] for reply in replies) == len(attempts)
    assert count_items("/campaigns/1/withdrawn-attempts") == len(attempts)
    assert count_items("/campaigns/1/messages") == 0
    assert call("POST", "/campaigns/1/credit-notes")["amount"] == -10 * FOURS


def restore(path, file):
    assert call("POST", path, file, expected=(409,))["code"] == "attempt_withdrawn"
    restored = call("POST", f"{path}?restore=true", file)["added"]
    assert call("POST", path, file) == {"added": 0, "repeated": restored}


with servers_on(PORTS):
    set_up(price=5, routes=[("direct", "delivered", 2.25), ("backup", "sent", 3)])
    attempts, receipts, lines = make_rows()
    first_file = upload_through_both_copies(attempts, receipts, lines)
    refund_and_dispute()
    credit_and_write_off()
    cancel()
    withdraw(attempts)
    restore(*first_file)
