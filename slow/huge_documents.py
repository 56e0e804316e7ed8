#!/usr/bin/env python3
# Issues notices, write-offs and notes for more lines than one of them may have. It takes some 20
# minutes, and needs what test/harness.py does. Set LINES_BILLED=10000000 for the largest invoice
# that we've had, which takes about an hour.
import os
import sys
from decimal import Decimal
from pathlib import Path

sys.path.insert(0, str(Path(__file__).resolve().parent.parent / "test"))
from harness import PORTS, call, send_new, servers_on, set_up

MOST_LINES = 2_000_000
LINES_BILLED = int(os.environ.get("LINES_BILLED", MOST_LINES + 1))
MESSAGES = MOST_LINES + 1


def issue_all(path, due, price):
    """Asks until nothing remains. Returns each one's id, and how many lines came before it."""
    issued = []
    for before in range(0, due, MOST_LINES):
        reply, lines = call("POST", path), min(due - before, MOST_LINES)
        assert (reply["lines"], reply["amount"]) == (lines, lines * price), reply
        assert reply["remaining"] == due - before - lines, reply
        issued.append((reply["id"], before))
    assert call("POST", path, expected=(409,))["code"] == "nothing_to_issue"
    return issued


def settle_a_huge_invoice():
    price = Decimal("2.05")
    send_new("/invoices/1/lines", [f"{n + 1},x{n},1,{price}" for n in range(LINES_BILLED)])
    for kind in ["disputes", "write-offs"]:
        for number, before in issue_all(f"/invoices/1/{kind}", LINES_BILLED, price):
            assert call("GET", f"/{kind}/{number}/lines?limit=1")["items"][0]["item"] == before + 1
    totals = call("GET", "/invoices/1")["totals"]
    assert (totals["payable"], totals["open"]) == (LINES_BILLED * price, 0), totals


def refund_a_huge_campaign():
    rows = [f"{n},1,d,{n},2027-03-01T09:00:00+01:00" for n in range(MESSAGES)]
    send_new("/campaigns/1/attempts", rows)
    issue_all("/campaigns/1/credit-notes", MESSAGES, 6)
    assert call("GET", "/campaigns/1/margin")["credited"] == 6 * MESSAGES


with servers_on(PORTS[:1]):
    set_up(price=6, routes=[("d", "delivered", 2)])
    settle_a_huge_invoice()
    refund_a_huge_campaign()
