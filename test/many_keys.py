#!/usr/bin/env python3
"""Imports more records than the server library's default limit on idempotency keys allows."""
from service import ADD_CUSTOMER, Server, add_customer, import_customers, publish

with Server(quiet=True):
    key = publish("2026-01-01", [ADD_CUSTOMER])
    first = add_customer(key, 0)
    import_customers(key, range(1, 100_001))
    assert first[0] == 201 and add_customer(key, 0) == first
