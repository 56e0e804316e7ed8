#!/usr/bin/env python3
# Sends the largest files of reversals: one with a row for each message, and one whose rows are all
# about one attempt. It takes some two minutes, and needs what test/harness.py does.
import sys
from datetime import datetime, timedelta
from pathlib import Path

sys.path.insert(0, str(Path(__file__).resolve().parent.parent / "test"))
from harness import PORTS, call, files, servers_on

RECEIPTS = "/carriers/1/receipts", "reference,part,status,reported_at"


def at(second):
    return f"{(datetime(2027, 3, 1, 9) + timedelta(seconds=second)).isoformat()}Z"


def send(path, header, rows):
    """Uploads all of the rows, and returns how many files they took."""
    added = [call("POST", *file)["added"] for file in files(path, header, rows)]
    assert sum(added) == len(rows)
    return len(added)


def send_attempts(rows):
    send("/campaigns/1/attempts", "message,parts,route,reference,sent_at", rows)


def set_up():
    call("POST", "/customers", {"name": "Eko Bank"})
    call("POST", "/customers/1/contracts", {"name": "2027", "rule": "delivered", "price_per_part": 6})
    call("POST", "/carriers", {"name": "MTN"})
    call("POST", "/carriers/1/routes", {"name": "d", "rule": "delivered_parts", "price_per_part": 2})
    call("POST", "/campaigns", {"name": "March", "contract_id": 1})
    call("POST", "/carriers/1/invoices", {"number": "N1"})


def reverse_a_message_on_every_line():
    count = 217_000
    send_attempts([f"{n},1,d,{n},{at(0)}" for n in range(count)])
    send(*RECEIPTS, [f"{n},1,delivered,{at(1)}" for n in range(count)])
    send("/invoices/1/lines", "item,reference,parts,amount", [f"{n + 1},{n},1,2" for n in range(count)])
    assert call("GET", "/campaigns/1/margin")["margin"] == 4 * count

    assert send(*RECEIPTS, [f"{n},1,reversed,{at(2)}" for n in range(count)]) == 1
    report = call("GET", "/campaigns/1/margin")
    assert report["messages"] == {"delivered": 0, "failed": count, "pending": 0}, report
    assert (report["margin"], report["margin_if_disputes_fail"]) == (0, -2 * count), report


def reverse_one_attempt_on_every_other_line():
    """Each part is delivered and reversed by turns. The odd ones, of which there are 128, end delivered."""
    send_attempts([f"long,255,d,a,{at(0)}"])
    receipts = [
        f"a,{part},{'delivered' if (part + second) % 2 else 'reversed'},{at(second)}"
        for part in range(1, 256)
        for second in range(909)
    ]
    assert send(*RECEIPTS, receipts) == 1
    shown = call("GET", "/campaigns/1/messages/long")
    assert (shown["figures"]["outcome"], shown["figures"]["not_invoiced"]) == ("failed", 2 * 128), shown["figures"]
    assert len(shown["attempts"][0]["receipts"]) == len(receipts)


with servers_on(PORTS[:1]):
    set_up()
    reverse_a_message_on_every_line()
    reverse_one_attempt_on_every_other_line()
