#!/usr/bin/env python3
# Sends the largest files of reversals: one with a row for each message, and one whose rows are all
# about one attempt. It takes some two minutes, and needs what test/harness.py does.
import sys
from datetime import datetime, timedelta
from pathlib import Path

sys.path.insert(0, str(Path(__file__).resolve().parent.parent / "test"))
from harness import PORTS, call, send_new, servers_on, set_up

ATTEMPTS = "/campaigns/1/attempts"
RECEIPTS = "/carriers/1/receipts"


def at(second):
    return f"{(datetime(2027, 3, 1, 9) + timedelta(seconds=second)).isoformat()}Z"


def reverse_a_message_on_every_line():
    count = 217_000
    send_new(ATTEMPTS, [f"{n},1,d,{n},{at(0)}" for n in range(count)])
    send_new(RECEIPTS, [f"{n},1,delivered,{at(1)}" for n in range(count)])
    send_new("/invoices/1/lines", [f"{n + 1},{n},1,2" for n in range(count)])
    assert call("GET", "/campaigns/1/margin")["margin"] == 4 * count

    assert len(send_new(RECEIPTS, [f"{n},1,reversed,{at(2)}" for n in range(count)])) == 1
    report = call("GET", "/campaigns/1/margin")
    assert report["messages"] == {"delivered": 0, "failed": count, "pending": 0}, report
    assert (report["margin"], report["margin_if_disputes_fail"]) == (0, -2 * count), report


def reverse_one_attempt_on_every_other_line():
    """Each part is delivered and reversed by turns. The odd ones, of which there are 128, end delivered."""
    send_new(ATTEMPTS, [f"long,255,d,a,{at(0)}"])
    receipts = [
        f"a,{part},{'delivered' if (part + second) % 2 else 'reversed'},{at(second)}"
        for part in range(1, 256)
        for second in range(909)
    ]
    assert len(send_new(RECEIPTS, receipts)) == 1
    shown = call("GET", "/campaigns/1/messages/long")
    assert (shown["figures"]["outcome"], shown["figures"]["not_invoiced"]) == ("failed", 2 * 128), shown["figures"]
    assert len(shown["attempts"][0]["receipts"]) == len(receipts)


with servers_on(PORTS[:1]):
    set_up(price=6, routes=[("d", "delivered_parts", 2)])
    reverse_a_message_on_every_line()
    reverse_one_attempt_on_every_other_line()
