#!/usr/bin/env python3
"""Sends the largest shapes, records and bodies through the built server, and kills it once."""
import json

from service import TOKEN, Server, call, publish, send

MAX_BODY = 4 << 20


def long_choice(number):
    return f"{number:04}".rjust(64, "\x01")  # JSON takes six bytes for each of these.


def largest_fields():
    deep = [".".join(f"{i:03}{level}".rjust(64, "n") for level in range(8)) for i in range(198)]
    return [{"field": path, "type": "text"} for path in deep] + [
        {"field": "note", "type": "text"},
        {"field": "tags", "type": "choice", "list": True, "choices": [long_choice(i) for i in range(1800)]},
    ]


def write_largest_record():
    """The record is written with short choices, which the old version shows as the longest."""
    old = publish("2020-01-01", [{"op": "add_kind", "kind": "big", "fields": largest_fields()}])
    add = {"op": "add_choice", "kind": "big", "field": "tags"}
    new = publish("2020-01-02", [{**add, "choice": f"c{i}", "stand_in": long_choice(1600 + i)} for i in range(200)])

    record = {"note": "\x01" * (256 << 10), "tags": [f"c{i % 200}" for i in range(1999)]}
    created = [call(201, "POST", "/records/big", new, {"fields": record}) for _ in range(12)]
    path = f"/records/big/{created[0]['id']}"

    seen = call(200, "GET", path, old)
    assert call(200, "PUT", path, old, seen) == seen
    seen["fields"]["tags"].reverse()
    call(200, "PUT", path, old, seen)
    assert call(200, "GET", path, new)["fields"]["tags"] == record["tags"][::-1]

    listed, cursor = [], ""
    while cursor is not None:
        page = call(200, "GET", f"/records/big?limit=100&from={cursor}", old)
        listed, cursor = listed + [item["id"] for item in page["records"]], page["next"]
    assert listed == [item["id"] for item in created]

    call(200, "GET", "/shapes", old)
    return path, new


def send_oversized_bodies(path, key):
    def filled(head, item, tail):
        return head + ",".join([item] * ((MAX_BODY - 100) // (len(item) + 1))) + tail

    def refusal(body):
        return call(422, "PUT", path, key, body)["error"]

    assert refusal(filled('{"fields":{"tags":[', '"c199"', "]}}")) == "record_too_large"
    assert refusal(filled('{"fields":{"tags":[', "0", "]}}")) == "invalid_field"
    assert refusal(filled('{"fields":{"note":[', "{}", "]}}")) == "invalid_field"
    assert refusal({"fields": {f"{i:x}": 0 for i in range(300_000)}}) == "invalid_field"
    assert refusal({"fields": {"x" * (MAX_BODY - 100): 0}}) == "invalid_field"
    call(400, "PUT", path, key, '{"fields":{"note":' + "[" * 1_000_000 + "]" * 1_000_000 + "}}")


def publish_largest_version():
    fields = [{"field": f"a.b.c.d.e.f.g.{i}", "type": "text"} for i in range(200)]
    key = publish("2020-01-03", [{"op": "add_kind", "kind": f"k{i}", "fields": fields} for i in range(200)])
    publish("2020-01-04", [{"op": "rename", "kind": f"k{i}", "field": "a", "to": "z" * 64} for i in range(200)])
    assert len(call(200, "GET", "/shapes", key)["kinds"]) == 201
    call(200, "GET", "/versions/2020-01-03", TOKEN)


def kinds_at(path, key):
    kinds, cursor = [], ""
    while cursor is not None:
        page = call(200, "GET", f"{path}?from={cursor}", key)
        kinds, cursor = kinds + list(page["kinds"]), page.get("next")
    return kinds


def publish_many_kinds():
    """Nothing limits how many kinds there are, and together these take over 100 MB to describe."""
    fields = largest_fields()
    kinds = kinds_at("/versions/2020-01-04", TOKEN)
    for day in range(75):
        date = f"2021-{1 + day // 25:02}-{1 + day % 25:02}"
        added = [f"{date}a", f"{date}b"]
        key = publish(date, [{"op": "add_kind", "kind": kind, "fields": fields} for kind in added])
        kinds += added
    assert kinds_at("/shapes", key) == kinds_at(f"/versions/{date}", TOKEN) == sorted(kinds)


def send_longest_integers():
    """Working out any of these powers of ten would take the server past its limit on CPU time."""
    fields = [{"field": "items", "type": "integer", "list": True}]
    key = publish("2022-01-01", [{"op": "add_kind", "kind": "counts", "fields": fields}])

    def post(status, items):
        return call(status, "POST", "/records/counts", key, '{"fields":{"items":[' + ",".join(items) + "]}}")

    for count in [1, 2000]:
        size = MAX_BODY // count - 50
        zeros, nines = "0" * size, "9" * size
        for sent in [f"7.{zeros}", f"7{zeros}e-{size}", f"0.{zeros}7e{size + 1}", f"7e{zeros}"]:
            assert post(201, [sent] * count)["fields"]["items"] == [7] * count
        assert post(201, [f"0e{nines}"] * count)["fields"]["items"] == [0] * count

        for sent in [nines, f"7.{zeros}1", f"6.{nines}", f"7e{nines}", f"7e-{nines}"]:
            assert post(422, ["7.0"] * (count - 1) + [sent])["field"] == f"items[{count - 1}]"


def write_largest_defaults():
    """Each field is added with a default and retired with another, around records that are full."""
    fields = [{"field": "note", "type": "text"}, {"field": "items", "type": "integer", "list": True}]
    old = publish("2022-02-01", [{"op": "add_kind", "kind": "grown", "fields": fields}])
    record = {"note": "\x01" * (256 << 10), "items": [0] * 1999}
    created = call(201, "POST", "/records/grown", old, {"fields": record})
    for _ in range(2000):
        assert send("POST", "/records/grown", old, {"fields": {}})[0] == 201

    deep = [field["field"] for field in largest_fields()[:198]]
    add = {"op": "add_field", "kind": "grown", "type": "text", "required": True}
    middle = publish("2022-02-02", [{**add, "field": path, "default": "\x01" * 41} for path in deep])
    retire = {"op": "retire_field", "kind": "grown"}
    retired = [{**retire, "field": path, "default": "\x02" * 41} for path in deep]
    rest = [{**retire, "field": "note", "default": "\x02" * 148}, {**retire, "field": "items", "default": [1] * 3}]
    new = publish("2022-02-03", retired + rest)

    path = f"/records/grown/{created['id']}"
    assert call(200, "GET", path, old) == created
    for target in [path, f"/records/grown/{call(201, 'POST', '/records/grown', new, {'fields': {}})['id']}"]:
        for key in [old, middle, new]:
            seen = call(200, "GET", target, key)
            assert call(200, "PUT", target, key, seen) == seen

    call(201, "POST", "/records/grown", middle, {"fields": call(200, "GET", path, middle)["fields"]})
    cursor = call(200, "GET", "/records/grown?limit=100", middle)["next"]
    call(200, "GET", f"/records/grown?limit=100&from={cursor}", middle)
    call(409, "DELETE", target, old)
    call(204, "DELETE", path, old)


def send_oversized_defaults():
    def post(status, default):
        change = '{"op":"add_field","kind":"counts","field":"more","type":"integer","list":true,"default":'
        return call(status, "POST", "/versions", TOKEN, '{"date":"2022-03-01","changes":[' + change + default + "}]}")

    size = 2_000_000 - 200
    for item in ["0", "{}", '""', "[0]"]:
        assert post(422, "[" + ",".join([item] * (size // (len(item) + 1))) + "]")["field"] == "changes[0]"
    assert post(422, json.dumps({f"{i:x}": 0 for i in range(150_000)}))["field"] == "changes[0]"
    post(400, "[" * (size // 2) + "]" * (size // 2))

    longest = "7." + "0" * (size // 400 - 3)
    assert post(201, "[" + ",".join([longest] * 400) + "]")["changes"][0]["default"] == [7] * 400
    call(200, "GET", "/versions/2022-03-01", TOKEN)


def send_longest_texts():
    """Every field is limited, around records that are full of texts that are too long for that."""
    fields = [{"field": f"f{i}", "type": "text", "list": i > 0} for i in range(200)]
    old = publish("2022-04-01", [{"op": "add_kind", "kind": "texts", "fields": fields}])
    records = [{"f0": "\x01" * (256 << 10)}, {"f1": ["\x01" * 130] * 1999 + ["\x01" * 131]}]
    ids = [call(201, "POST", "/records/texts", old, {"fields": record})["id"] for record in records]

    limit = {"op": "limit_length", "kind": "texts"}
    new = publish("2022-04-02", [{**limit, "field": f"f{i}", "max_length": 130 if i else 100_000} for i in range(200)])
    for id in ids:
        seen = call(200, "GET", f"/records/texts/{id}", new)
        assert call(200, "PUT", f"/records/texts/{id}", new, seen) == seen

    def post(status, record):
        return call(status, "POST", "/records/texts", new, {"fields": record})

    assert [post(422, record)["field"] for record in records] == ["f0", "f1[1999]"]
    assert post(201, {"f0": "é" * 100_000})["fields"]["f0"] == "é" * 100_000
    for text in ["é" * 100_001, "x" * (MAX_BODY - 100)]:
        assert post(422, {"f0": text})["message"] == "f0: must be at most 100000 characters"

    # Each item is over the limit, and differs from the others only at its end.
    items = [f"{i:04}".rjust(131, "\x01") for i in range(2000)]
    path = f"/records/texts/{call(201, 'POST', '/records/texts', old, {'fields': {'f1': items}})['id']}"
    assert call(200, "PUT", path, new, {"fields": {"f1": items[::-1]}})["fields"]["f1"] == items[::-1]
    assert call(422, "PUT", path, new, {"fields": {"f1": items[:-1] + items[:1]}})["field"] == "f1[1999]"


with Server() as server:
    path, key = write_largest_record()
    saved = call(200, "GET", path, key)
    send_oversized_bodies(path, key)
    publish_largest_version()

    server.kill_and_restart()
    assert call(200, "GET", path, key) == saved
    call(204, "DELETE", path, key)
    publish_many_kinds()
    send_longest_integers()
    write_largest_defaults()
    send_oversized_defaults()
    send_longest_texts()
