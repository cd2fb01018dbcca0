#!/usr/bin/env python3
"""Uses all of one client's idempotency keys for a day, and checks the limit that README.md gives.

This takes a few minutes, so the gate doesn't run it. After `stet build`, run it in an empty folder,
with the path of tmp/main in PROGRAM and a free port in PORT.
"""
import json
import pathlib
import sys

sys.path.append(str(pathlib.Path(__file__).resolve().parent.parent / "test"))
from service import ADD_CUSTOMER, TOKEN, Server, add_customer, call, import_customers, publish

LIMIT = 1_000_000


def check_only_new_keys_are_refused(key, first):
    status, reply = add_customer(key, LIMIT)
    assert (status, json.loads(reply)["error"]) == (429, "too_many")
    assert first[0] == 201 and add_customer(key, 0) == first
    call(201, "POST", "/records/customer", key, {"fields": {}})

    other = call(201, "POST", "/clients", TOKEN, {"name": "other"})["key"]
    assert add_customer(other, LIMIT)[0] == 201


with Server(quiet=True) as server:
    key = publish("2026-01-01", [ADD_CUSTOMER])
    first = add_customer(key, 0)
    import_customers(key, range(1, LIMIT))
    check_only_new_keys_are_refused(key, first)

    server.kill_and_restart()
    check_only_new_keys_are_refused(key, first)
