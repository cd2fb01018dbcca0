#!/usr/bin/env python3
"""Moves a client between another's write and its own, fast enough that they share a millisecond."""
import json

from service import ADD_CUSTOMER, TOKEN, Server, add_customer, answer, call, connect, publish, request

DATES = ["2026-01-01", "2026-02-01"]

with Server(quiet=True):
    other = publish(DATES[0], [ADD_CUSTOMER])
    publish(DATES[1], [{"op": "add_field", "kind": "customer", "field": "phone", "type": "text"}])
    client = call(201, "POST", "/clients", TOKEN, {"name": "moved"})
    connection = connect()

    def move(date):
        request(connection, "PUT", f"/clients/{client['id']}/version", TOKEN, {"version": date})
        assert answer(connection)[0] == 200

    for number in range(1000):
        date = DATES[number % 2]
        assert add_customer(other, number, connection=connection)[0] == 201
        move(date)
        first = add_customer(client["key"], number, date, connection)
        again = add_customer(client["key"], number, date, connection)
        assert first[0] == 201 and again == first, (number, first, again)

    move(DATES[0])
    status, reply = add_customer(client["key"], number, date)
    assert (status, json.loads(reply)["error"]) == (409, "already_done")
