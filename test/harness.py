# Starts and calls the real server, for the scripts here and in slow/. They need PROGRAM, a free PORT
# (and the next), an empty DATABASE_URL, and psql.
import http.client
import json
import os
import random
import socket
import subprocess
import time
from contextlib import contextmanager
from decimal import Decimal

PORTS = [int(os.environ["PORT"]), int(os.environ["PORT"]) + 1]
TOKEN = "the-admin-token-for-tests"
MAX_BODY = 8 << 20


def start(port):
    env = {**os.environ, "PORT": str(port), "ADMIN_TOKEN": TOKEN}
    server = subprocess.Popen([os.environ["PROGRAM"]], env=env, stdout=subprocess.DEVNULL)
    while server.poll() is None:
        try:
            socket.create_connection(("127.0.0.1", port)).close()
            return server
        except ConnectionRefusedError:
            time.sleep(0.05)
    raise AssertionError("the server didn't start")


@contextmanager
def servers_on(ports):
    servers = []
    try:
        for port in ports:
            servers.append(start(port))
        yield
    finally:
        for server in servers:
            server.terminate()
            server.wait()


def call(method, path, body=None, port=PORTS[0], expected=(200, 201)):
    is_json = isinstance(body, dict)
    headers = {"Authorization": f"Bearer {TOKEN}", "Content-Type": "application/json" if is_json else "text/csv"}
    connection = http.client.HTTPConnection("127.0.0.1", port, timeout=900)
    began = time.monotonic()
    connection.request(method, path, json.dumps(body) if is_json else body, headers)
    response = connection.getresponse()
    text = response.read()
    if (took := time.monotonic() - began) > 0.5:
        print(f"{took:6.1f} s  {method} {path}  {text[:60].decode()}", flush=True)
    assert response.status in expected, (path, response.status, text)
    return json.loads(text, parse_float=Decimal)


def sql(statement):
    return subprocess.check_output(["psql", "-XAtc", statement, os.environ["DATABASE_URL"]], text=True).strip()


def files(path, header, rows):
    """Shuffles the rows, and packs them into files that are as large as they may be."""
    random.Random(1).shuffle(rows)
    lines, size = [header], len(header) + 1
    for row in rows:
        if size + len(row) + 1 > MAX_BODY:
            yield path, "\n".join(lines)
            lines, size = [header], len(header) + 1
        lines.append(row)
        size += len(row) + 1
    yield path, "\n".join(lines)
