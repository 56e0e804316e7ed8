#!/usr/bin/env python3
# Sends the largest files that the server takes through two real copies of it, at the same time, and
# checks the totals. It needs PROGRAM, a free PORT (and the next), and an empty DATABASE_URL. MESSAGES
# is a multiple of 4, and REFERENCE_SIZE is the longest allowed, so that few rows fill a file.
import http.client
import json
import os
import random
import socket
import subprocess
import time
from concurrent.futures import ThreadPoolExecutor
from decimal import Decimal

PORTS = [int(os.environ["PORT"]), int(os.environ["PORT"]) + 1]
MESSAGES = int(os.environ.get("MESSAGES", 40_000))
REFERENCE_SIZE = int(os.environ.get("REFERENCE_SIZE", 200))
TOKEN = "the-admin-token-for-tests"
MAX_BODY = 8 << 20
WHEN = "2027-03-01T09:00:00+01:00"


def start(port):
    env = {**os.environ, "PORT": str(port), "ADMIN_TOKEN": TOKEN}
    server = subprocess.Popen([os.environ["PROGRAM"]], env=env, stdout=subprocess.DEVNULL)
    while server.poll() is None:
        try:
            socket.create_connection(("127.0.0.1", port)).close()
            return server
        except ConnectionRefusedError:
            time.sleep(0.05)
    raise AssertionError("the server didn't start")


def call(method, path, body=None, port=PORTS[0], expected=(200, 201)):
    is_json = isinstance(body, dict)
    headers = {"Authorization": f"Bearer {TOKEN}", "Content-Type": "application/json" if is_json else "text/csv"}
    connection = http.client.HTTPConnection("127.0.0.1", port, timeout=900)
    began = time.monotonic()
    connection.request(method, path, json.dumps(body) if is_json else body, headers)
    response = connection.getresponse()
    text = response.read()
    if (took := time.monotonic() - began) > 0.5:
        print(f"{took:6.1f} s  {method} {path}  {text[:60].decode()}", flush=True)
    assert response.status in expected, (path, response.status, text)
    return json.loads(text, parse_float=Decimal)


def files(path, header, rows):
    """Shuffles the rows, and packs them into files that are as large as they may be."""
    random.Random(1).shuffle(rows)
    lines, size = [header], len(header) + 1
    for row in rows:
        if size + len(row) + 1 > MAX_BODY:
            yield path, "\n".join(lines)
            lines, size = [header], len(header) + 1
        lines.append(row)
        size += len(row) + 1
    yield path, "\n".join(lines)


def count_items(path):
    count, after = 0, ""
    while after is not None:
        page = call("GET", f"{path}?after={after}")
        count, after = count + len(page["items"]), page.get("next")
    return count


def settle():
    call("POST", "/customers", {"name": "Eko Bank"})
    call("POST", "/customers/1/contracts", {"name": "2027", "rule": "delivered", "price_per_part": 5})
    call("POST", "/carriers", {"name": "MTN"})
    call("POST", "/carriers/1/routes", {"name": "direct", "rule": "delivered", "price_per_part": 2.25})
    call("POST", "/carriers/1/routes", {"name": "backup", "rule": "sent", "price_per_part": 3})
    call("POST", "/campaigns", {"name": "March", "contract_id": 1})
    call("POST", "/carriers/1/invoices", {"number": "N1"})

    # Each message has two parts. Of every four, two arrive, one arrives on a retry, and one is lost.
    # The carrier bills every first attempt, delivered or not, and none of the retries.
    attempts, receipts, lines = [], [], []
    for n in range(MESSAGES):
        first, retry = f"d{n}".ljust(REFERENCE_SIZE, "x"), f"b{n}".ljust(REFERENCE_SIZE, "x")
        attempts.append(f"m{n},2,direct,{first},{WHEN}")
        receipts += [f"{first},1,delivered,{WHEN}", f"{first},2,{'delivered' if n % 4 < 2 else 'expired'},{WHEN}"]
        lines.append(f"{n + 1},{first},2,4.50")
        if n % 4 == 2:
            attempts.append(f"m{n},2,backup,{retry},{WHEN}")
            receipts += [f"{retry},{part},delivered,{WHEN}" for part in (1, 2)]

    uploads = [
        *files("/campaigns/1/attempts", "message,parts,route,reference,sent_at", attempts),
        *files("/carriers/1/receipts", "reference,part,status,reported_at", receipts),
        *files("/invoices/1/lines", "item,reference,parts,amount", lines),
    ]
    with ThreadPoolExecutor(4) as senders:
        replies = senders.map(lambda i: call("POST", *uploads[i], port=PORTS[i % 2]), range(len(uploads)))
        assert sum(reply["added"] for reply in replies) == len(attempts) + len(receipts) + len(lines)
    assert call("POST", *uploads[0])["added"] == 0

    fours = MESSAGES // 4
    report = call("GET", "/campaigns/1/margin")
    assert report["messages"] == {"delivered": 3 * fours, "failed": fours, "pending": 0}, report
    assert (report["revenue"], report["cost"], report["margin"]) == (30 * fours, 15 * fours, 15 * fours), report
    assert call("POST", "/campaigns/1/credit-notes")["amount"] == 10 * fours
    assert call("POST", "/invoices/1/disputes")["amount"] == 9 * fours
    assert count_items("/credit-notes/1/lines") == fours
    assert count_items("/disputes/1/lines") == 2 * fours
    assert count_items("/campaigns/1/messages") == MESSAGES
    assert count_items("/carriers/1/unmatched-receipts") == 0

    call("POST", "/invoices/1/cancel")
    assert call("POST", "/invoices/1/disputes")["amount"] == -9 * fours
    assert call("GET", "/margins")["items"][0]["totals"]["not_invoiced"] == 15 * fours


servers = []
try:
    for each in PORTS:
        servers.append(start(each))
    settle()
finally:
    for running in servers:
        running.terminate()
        running.wait()
