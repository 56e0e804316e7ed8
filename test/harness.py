# Starts, sets up and calls the real server, for the scripts here and in slow/. They need PROGRAM, a
# free PORT (and the next), an empty DATABASE_URL, and psql.
import http.client
import json
import os
import random
import socket
import subprocess
import time
from contextlib import contextmanager
from decimal import Decimal

PORTS = [int(os.environ["PORT"]), int(os.environ["PORT"]) + 1]
TOKEN = "the-admin-token-for-tests"
MAX_BODY = 8 << 20

# The first line of each kind of file, by the end of the path that it's sent to.
ATTEMPT_HEADER = "message,parts,route,reference,sent_at"
HEADERS = {
    "attempts": ATTEMPT_HEADER,
    "withdrawn-attempts": ATTEMPT_HEADER,
    "receipts": "reference,part,status,reported_at",
    "lines": "item,reference,parts,amount",
    "carrier-credits": "note,item,amount",
}


def start(port):
    env = {**os.environ, "PORT": str(port), "ADMIN_TOKEN": TOKEN}
    server = subprocess.Popen([os.environ["PROGRAM"]], env=env, stdout=subprocess.DEVNULL)
    while server.poll() is None:
        try:
            socket.create_connection(("127.0.0.1", port)).close()
            return server
        except ConnectionRefusedError:
            time.sleep(0.05)
    raise AssertionError("the server didn't start")


@contextmanager
def servers_on(ports):
    servers = []
    try:
        for port in ports:
            servers.append(start(port))
        yield
    finally:
        for server in servers:
            server.terminate()
            server.wait()


def call(method, path, body=None, port=PORTS[0], expected=(200, 201)):
    is_json = isinstance(body, dict)
    headers = {"Authorization": f"Bearer {TOKEN}", "Content-Type": "application/json" if is_json else "text/csv"}
    connection = http.client.HTTPConnection("127.0.0.1", port, timeout=900)
    began = time.monotonic()
    connection.request(method, path, json.dumps(body) if is_json else body, headers)
    response = connection.getresponse()
    text = response.read()
    if (took := time.monotonic() - began) > 0.5:
        print(f"{took:6.1f} s  {method} {path}  {text[:60].decode()}", flush=True)
    assert response.status in expected, (path, response.status, text)
    return json.loads(text, parse_float=Decimal)


def sql(statement):
    return subprocess.check_output(["psql", "-XAtc", statement, os.environ["DATABASE_URL"]], text=True).strip()


def add_customer(price):
    """Adds customer 1 and contract 1, which bills that much for each part of a delivered message."""
    call("POST", "/customers", {"name": "Eko Bank"})
    call("POST", "/customers/1/contracts", {"name": "2027", "rule": "delivered", "price_per_part": price})


def add_carrier(name, routes):
    """Each route is its name, its rule and its price."""
    carrier = call("POST", "/carriers", {"name": name})["id"]
    for route, rule, price in routes:
        call("POST", f"/carriers/{carrier}/routes", {"name": route, "rule": rule, "price_per_part": price})


def add_campaign_and_invoice(name, carrier=1):
    call("POST", "/campaigns", {"name": name, "contract_id": 1})
    call("POST", f"/carriers/{carrier}/invoices", {"number": name})


def set_up(price, routes):
    """Adds a customer, a contract, a carrier, a campaign and an invoice, each with the id 1."""
    add_customer(price)
    add_carrier("MTN", routes)
    add_campaign_and_invoice("March")


def files(path, rows):
    """Shuffles the rows, and packs them into files that are as large as they may be."""
    header = HEADERS[path.split("?")[0].split("/")[-1]]
    random.Random(1).shuffle(rows)
    lines, size = [header], len(header) + 1
    for row in rows:
        if size + len(row) + 1 > MAX_BODY:
            yield path, "\n".join(lines)
            lines, size = [header], len(header) + 1
        lines.append(row)
        size += len(row) + 1
    yield path, "\n".join(lines)


def send(path, rows):
    """Uploads the rows, and returns the answer to each file that they took."""
    return [call("POST", *file) for file in files(path, rows)]


def send_new(path, rows):
    """Like `send`, for rows that all have to be added."""
    replies = send(path, rows)
    assert sum(reply["added"] for reply in replies) == len(rows), replies
    return replies


def count_items(path):
    """Reads every page of a list."""
    count, after = 0, ""
    while after is not None:
        page = call("GET", f"{path}{'&' if '?' in path else '?'}after={after}")
        count, after = count + len(page["items"]), page.get("next")
    return count
