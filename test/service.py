"""Starts the built server and calls it, for the scripts here and in slow/."""
import http.client
import json
import os
import subprocess
import time

TOKEN = "a-token-for-this-script-only"


def connect():
    return http.client.HTTPConnection("127.0.0.1", int(os.environ["PORT"]), timeout=60)


def request(connection, method, path, key, body=None, idempotency_key=None):
    if body is not None and not isinstance(body, str):
        body = json.dumps(body)
    headers = {"authorization": f"Bearer {key}", "content-type": "application/json"}
    if idempotency_key is not None:
        headers["idempotency-key"] = idempotency_key
    connection.request(method, path, body, headers)


def answer(connection):
    reply = connection.getresponse()
    return reply.status, reply.read()


def send(method, path, key, body=None):
    connection = connect()
    request(connection, method, path, key, body)
    return answer(connection)


def call(status, method, path, key, body=None):
    began = time.monotonic()
    got, reply = send(method, path, key, body)
    print(f"{method} {path[:30]}: {got}, {len(reply)} bytes, {time.monotonic() - began:.3f} s")
    assert got == status, reply[:300]
    return json.loads(reply) if reply else None


class Server:
    """Runs the built server for the length of a `with` block. It logs every write, unless it's quiet."""

    def __init__(self, quiet=False):
        self.log = subprocess.DEVNULL if quiet else None

    def __enter__(self):
        self.start()
        return self

    def __exit__(self, *_):
        self.kill()

    def start(self):
        settings = {**os.environ, "DATA": "data", "DESIGNER_TOKENS": f"dana:{TOKEN}"}
        self.process = subprocess.Popen([os.environ["PROGRAM"]], env=settings, stderr=self.log)
        for _ in range(300):
            try:
                send("GET", "/healthz", TOKEN)
                return
            except OSError:
                time.sleep(0.1)
        self.kill()
        raise SystemExit("the server didn't start")

    def kill(self):
        self.process.kill()
        self.process.wait()

    def kill_and_restart(self):
        self.kill()
        self.start()


def publish(date, changes):
    """Returns the key of a client who's pinned to the new version."""
    call(201, "POST", "/versions", TOKEN, {"date": date, "changes": changes})
    return call(201, "POST", "/clients", TOKEN, {"name": date})["key"]


ADD_CUSTOMER = {"op": "add_kind", "kind": "customer", "fields": [{"field": "name", "type": "text"}]}


def request_customer(connection, key, number, version=None):
    """Asks for a new record under the idempotency key `number`, or repeats that request."""
    body = {"version": version, "fields": {"name": f"customer {number}"}}
    request(connection, "POST", "/records/customer", key, body, str(number))


def add_customer(key, number, version=None, connection=None):
    connection = connection or connect()
    request_customer(connection, key, number, version)
    return answer(connection)


def import_customers(key, numbers):
    """Adds a record under each of those keys, 64 at a time, and expects 201 for each."""
    connections = [connect() for _ in range(64)]
    for at in range(0, len(numbers), len(connections)):
        batch = list(zip(connections, numbers[at : at + len(connections)]))
        for connection, number in batch:
            request_customer(connection, key, number)
        for connection, number in batch:
            status, reply = answer(connection)
            assert status == 201, (number, status, reply)
