# Dated Interface Versions

An HTTP service that keeps one copy of each record, and lets every client read and write it in the
shape that was current when that client joined. Designers publish dated changes, and see which dates
are still in use. SPEC.md has the brief, and NOTES.md has the rules, the limits and the open questions.

## Running it

    stet build
    DESIGNER_TOKENS=dana:change-this-to-a-long-secret tmp/main

`DESIGNER_TOKENS` lists `name:token` pairs, separated by commas. `HOST`, `PORT` and `DATA` default to
127.0.0.1, 8080 and the folder `data`. In another shell:

```sh
api() { curl -s -H "authorization: Bearer $1" -X "$2" "127.0.0.1:8080$3" ${4:+--json "$4"}; echo; }
pick() { sed "s/.*\"$1\":\"\([^\"]*\)\".*/\1/"; }
dana=change-this-to-a-long-secret

# The first shape, and a client who joins while it's current.
api $dana POST /versions '{"date": "2026-01-01", "changes": [
  {"op": "add_kind", "kind": "customer", "fields": [
    {"field": "name", "type": "text", "required": true},
    {"field": "email", "type": "text"},
    {"field": "status", "type": "choice", "choices": ["active", "closed"]}]}]}'
old=$(api $dana POST /clients '{"name": "Old shop"}' | pick key)

# A better shape, and a client who joins after it.
api $dana POST /versions '{"date": "2026-06-01", "changes": [
  {"op": "make_list", "kind": "customer", "field": "email"},
  {"op": "rename", "kind": "customer", "field": "email", "to": "emails"},
  {"op": "nest", "kind": "customer", "field": "emails", "under": "contact"},
  {"op": "add_choice", "kind": "customer", "field": "status", "choice": "paused", "stand_in": "active"}]}'
new=$(api $dana POST /clients '{"name": "New shop"}' | pick key)

ada=/records/customer/$(api $new POST /records/customer '{"fields":
  {"name": "Ada", "contact": {"emails": ["a@x.org", "b@x.org"]}, "status": "paused"}}' | pick id)

api $old GET $ada
# "fields":{"name":"Ada","email":"a@x.org","status":"active"}
api $old PUT $ada '{"fields": {"name": "Ada", "email": "c@x.org", "status": "active"}}'
api $new GET $ada
# "fields":{"name":"Ada","contact":{"emails":["c@x.org","b@x.org"]},"status":"paused"}
api $old PUT $ada '{"fields": {"name": "Ada", "email": 7}}'
# {"error":"invalid_field","message":"email: must be text","field":"email"}
api $dana GET /versions
# {"versions":[{"date":"2026-01-01","in_use":true,"clients":1},{"date":"2026-06-01",…}]}
```

## Routes

| For designers | |
|-|-|
| `POST /versions` | Publishes `{date, changes}`. The changes apply in order, and all or none do |
| `GET /versions` | Every date, whether it's in use, and by how many clients |
| `GET /versions/:date` | That version's changes, and every kind's fields in it |
| `GET /versions/:date/clients` | The clients that are pinned to it |
| `POST /clients` | Adds `{name}`, pinned to the newest version unless `version` names another. Its `key` is shown once |
| `PUT /clients/:id/version` | Moves a client to `{version}` |
| `DELETE /clients/:id` | Removes a client, and ends its key |

| For clients | |
|-|-|
| `GET /shapes` | The caller's version, and every kind's fields in it |
| `POST /records/:kind` | Adds `{fields}` |
| `GET /records/:kind` | Lists the records |
| `GET /records/:kind/:id` | `{id, version, revision, fields}` |
| `PUT /records/:kind/:id` | Replaces the `fields` that the caller can see. If `version` or `revision` is sent and is out of date, it gets 409, so send back the whole reply |
| `DELETE /records/:kind/:id` | Deletes the record, if the caller can see all of it |

A list of records or clients takes `?limit=` (1 to 100) and `?from=`, which is the last page's `next`.
A write may have an `idempotency-key` header, so that it's safe to retry. `GET /healthz` is public.

| A change's `op` | Its members, besides `kind` | An older client sees |
|-|-|-|
| `add_kind` | `fields`, each with a `field`, a `type` (`text`, `integer`, `number`, `boolean` or `choice`), and optionally `required`, `list` and `choices` | No such kind |
| `rename` | `field`, and its new name in `to` | The old name |
| `nest` | `field`, and the group to put it `under` | The field in its old place |
| `make_list` | `field` | The first item |
| `add_choice` | `field`, `choice` and an existing `stand_in` | The stand-in, or that one's own stand-in if it's newer too |

A `field` is a dotted path, such as `contact.emails`. `rename` and `nest` can also name a whole group.

## How it works

A record is stored as a list of values for each field, by position and with no names, so publishing
never rewrites it. src/changes.stet works out each version's shape. src/wire.stet reads and writes JSON
in the caller's shape, and src/view.stet and src/lens.stet carry values between that and what's stored.

## What's proved, and what's tested

**Proved,** of the code that shows a record's values to a version and merges its edits:
- Writing back the values that were read is accepted, and gives the stored values exactly. So does any
  one field that's sent back unchanged in an accepted edit.
- An accepted edit reads back as it was sent. It keeps the list items behind a single value, and each
  newer choice whose stand-in is still in the field.
- The merge refuses no edit to a record that has nothing hidden, and a refusal names a field of the
  caller's version.
- A version isn't shown a newer choice, or several values where it has one.

These take it that what's sent fits the caller's version, and that what's stored fits the newest.
It's also proved that:
- A change keeps each field's position, its type and its earlier choices.
- No route pins a client to an unpublished date, or changes a record without raising its revision.
- A date that's reported as unused has no client pinned to it.

**Checked on every write,** by the store: a published version is never edited or removed, and dates only rise.

**Only tested:** reading and writing JSON, which includes renames, nesting, validation and the names in
its errors; finding a caller's version and the right stand-in; the routes' use of the merge; refusing
a delete; who may call what; and crashes, races and size limits. One test runs random histories through
the server, and compares every version with a model that replays the changes one at a time.
