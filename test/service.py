"""Starts the built server and calls it, for the scripts here and in slow/."""
import http.client
import json
import os
import subprocess
import time
from concurrent.futures import ThreadPoolExecutor
from contextlib import closing

TOKEN = "a-token-for-this-script-only"


def connect():
    return http.client.HTTPConnection("127.0.0.1", int(os.environ["PORT"]), timeout=60)


def send(method, path, key, body=None, idempotency_key=None, connection=None):
    connection = connection or connect()
    if body is not None and not isinstance(body, str):
        body = json.dumps(body)
    headers = {"authorization": f"Bearer {key}", "content-type": "application/json"}
    if idempotency_key is not None:
        headers["idempotency-key"] = idempotency_key
    connection.request(method, path, body, headers)
    reply = connection.getresponse()
    return reply.status, reply.read()


def call(status, method, path, key, body=None):
    began = time.monotonic()
    got, reply = send(method, path, key, body)
    print(f"{method} {path[:30]}: {got}, {len(reply)} bytes, {time.monotonic() - began:.3f} s")
    assert got == status, reply[:300]
    return json.loads(reply) if reply else None


def start(log=None):
    settings = {**os.environ, "DATA": "data", "DESIGNER_TOKENS": f"dana:{TOKEN}"}
    server = subprocess.Popen([os.environ["PROGRAM"]], env=settings, stderr=log)
    for _ in range(300):
        try:
            send("GET", "/healthz", TOKEN)
            return server
        except OSError:
            time.sleep(0.1)
    server.kill()
    raise SystemExit("the server didn't start")


def publish(date, changes):
    """Returns the key of a client who's pinned to the new version."""
    call(201, "POST", "/versions", TOKEN, {"date": date, "changes": changes})
    return call(201, "POST", "/clients", TOKEN, {"name": date})["key"]


ADD_CUSTOMER = {"op": "add_kind", "kind": "customer", "fields": [{"field": "name", "type": "text"}]}


def add_customer(key, number, version=None, connection=None):
    """Adds a record under the idempotency key `number`, or repeats that request."""
    body = {"version": version, "fields": {"name": f"customer {number}"}}
    return send("POST", "/records/customer", key, body, str(number), connection)


def import_customers(key, numbers):
    """Adds a record under each of those keys, 16 at a time, and expects 201 for each."""

    def add_all(part):
        with closing(connect()) as connection:
            for number in part:
                status, reply = add_customer(key, number, connection=connection)
                assert status == 201, (number, status, reply)

    with ThreadPoolExecutor(16) as pool:
        list(pool.map(add_all, [numbers[first::16] for first in range(16)]))
