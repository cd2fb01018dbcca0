# Dated Interface Versions

This HTTP service lets a platform team improve the shape of its records without breaking old
customers. It keeps one copy of each record, and every client reads and writes that copy in the
shape that was current when the client joined.

It has two sorts of caller. *Designers* publish *versions*, each of which is a date and a list of
changes, such as renaming a field. *Clients* are each pinned to one version, and they all share the
same records. A version's *shape* for a kind of record is that kind's list of fields. Designers can
see which dates are still in use, but they can't read or write records without a client's key.

SPEC.md has the owner's brief. NOTES.md has the rules that must always hold, and the finer points
that this page leaves out.

## Running it

Build the server and start it:

    stet build
    DESIGNER_TOKENS=dana:change-this-to-a-long-secret tmp/main

`DESIGNER_TOKENS` lists the designers as `name:token` pairs, separated by commas. The server listens
on 127.0.0.1:8080 and keeps its data in the folder `data`, unless you set `HOST`, `PORT` or `DATA`.
An earlier build may refuse the data that this one saves, so keep a backup if you may need to go
back.

With the server running on a new data folder, paste this into bash in another terminal. Two clients
join five months apart, and then share one record.

```sh
api() {
  curl -s -X "$2" "127.0.0.1:8080$3" -d "$4" \
    -H "authorization: Bearer $1" -H "content-type: application/json"
  echo
}
pick() { sed "s/.*\"$1\":\"\([^\"]*\)\".*/\1/"; }
dana=change-this-to-a-long-secret

# Publish the first shape, and add a client while it's current.
api $dana POST /versions '{"date": "2026-01-01", "changes": [
  {"op": "add_kind", "kind": "customer", "fields": [
    {"field": "name", "type": "text", "required": true},
    {"field": "email", "type": "text"},
    {"field": "status", "type": "choice", "choices": ["active", "closed"]}]}]}' | pick date
old=$(api $dana POST /clients '{"name": "Old shop"}' | pick key)

# Publish a better shape, and add another client.
api $dana POST /versions '{"date": "2026-06-01", "changes": [
  {"op": "make_list", "kind": "customer", "field": "email"},
  {"op": "rename", "kind": "customer", "field": "email", "to": "emails"},
  {"op": "nest", "kind": "customer", "field": "emails", "under": "contact"},
  {"op": "add_choice", "kind": "customer", "field": "status", "choice": "paused",
   "stand_in": "active"}]}' | pick date
new=$(api $dana POST /clients '{"name": "New shop"}' | pick key)

# The new client adds a record. The old one reads and edits it, and the new one reads it again.
ada=/records/customer/$(api $new POST /records/customer '{"fields":
  {"name": "Ada", "contact": {"emails": ["a@x.org", "b@x.org"]}, "status": "paused"}}' | pick id)
api $old GET $ada
api $old PUT $ada '{"fields": {"name": "Ada", "email": "c@x.org", "status": "active"}}'
api $new GET $ada

# The old client makes a mistake, and the designer asks which dates are in use.
api $old PUT $ada '{"fields": {"name": "Ada", "email": 7}}'
api $dana GET /versions
```

It prints the following, with the record's id in place of the dots. The old client's edit keeps the
second address and the status `paused`, which it never saw, and its error says `email`.

```text
2026-01-01
2026-06-01
{"id":"…","version":"2026-01-01","revision":1,"fields":{"name":"Ada","email":"a@x.org","status":"active"}}
{"id":"…","version":"2026-01-01","revision":2,"fields":{"name":"Ada","email":"c@x.org","status":"active"}}
{"id":"…","version":"2026-06-01","revision":2,"fields":{"name":"Ada","contact":{"emails":["c@x.org","b@x.org"]},"status":"paused"}}
{"error":"invalid_field","message":"email: must be text","field":"email"}
{"versions":[{"date":"2026-01-01","in_use":true,"clients":1},{"date":"2026-06-01","in_use":true,"clients":1}]}
```

## Routes

`GET /healthz` is public. Every other route needs a designer's token or a client's key, sent as in
the example.

| For designers | What it does |
|-|-|
| `POST /versions` | Publishes `{date, changes}`. The changes apply in order, and all or none do. |
| `GET /versions` | Lists every date, whether it's in use, and by how many clients. |
| `GET /versions/:date` | Shows that version's changes, and every kind's fields in it. |
| `GET /versions/:date/clients` | Lists the clients that are pinned to it. |
| `POST /clients` | Adds `{name}`, pinned to the newest version unless `version` names another. The reply shows its `key`, just once. |
| `PUT /clients/:id/version` | Moves a client to `{version}`. |
| `DELETE /clients/:id` | Removes a client, and ends its key. |

| For clients | What it does |
|-|-|
| `GET /shapes` | Shows the caller's version, and every kind's fields in it. |
| `POST /records/:kind` | Adds `{version, fields}`. |
| `GET /records/:kind` | Lists the records. |
| `GET /records/:kind/:id` | Shows `{id, version, revision, fields}`. |
| `PUT /records/:kind/:id` | Replaces the `fields` that the caller can see. It takes a read's whole reply. |
| `DELETE /records/:kind/:id` | Deletes the record, unless that would erase data that the caller can't see. |

A list of records or clients comes in pages. It takes `?limit=`, from 1 to 100, and `?from=`, which
is the last page's `next`. A page of large records ends early. If a version's kinds take over 4 MiB
to describe, `GET /shapes` and `GET /versions/:date` have a `next` too, which works in the same way.

## Publishing changes

Each change has an `op`, and the `kind` of record that it's for. A `field` is a dotted path, such as
`contact.emails`, and `rename` and `nest` can also name a whole group.

| `op` | Its other members | What an older client sees |
|-|-|-|
| `add_kind` | `fields`, each with a `field`, a `type` (`text`, `integer`, `number`, `boolean` or `choice`), and optionally `required`, `list` and `choices` | No such kind |
| `rename` | `field`, and its new name in `to` | The old name |
| `nest` | `field`, and the group to put it `under` | The field in its old place |
| `make_list` | `field` | The first item |
| `add_choice` | `field`, `choice` and an existing `stand_in` | The stand-in, or that one's own stand-in if it's newer too |
| `add_field` | Those of one field in `add_kind`, and optionally a `default` | No such field |
| `retire_field` | `field`, and optionally a `default` | The field, as before |
| `limit_length` | A text `field`, and its `max_length`, from 1 to 100,000 Unicode code points | Its own version's limit, if any |

A `default` is what the field holds in a record that was made in a version without it, so a required
field needs one.

A `max_length` is listed in its field's shape, and in a list it's for each item. It limits what a
client sends, so the client may still read a longer text that another version or a default put
there. An edit can keep such a text, anywhere in its list, up to as many times as the client is
shown it now in that field.

## Writing records

A write can say what it's based on, and is refused if that's out of date. Its `version` has to be
the date that the client is pinned to. The `revision` of an edit or a delete has to be the record's,
and a write without one overwrites or deletes what the client can see, even if someone has just
changed it. So edit a record by sending back the whole reply to a read. A delete's body is ignored,
so put these in its query, as in `?version=2026-01-01&revision=2`.

A client should name its `version` in every write. It may leave that out only until a designer first
moves it to another date. From then on, its writes are refused without it, even after a restart or a
move back, so a designer should check that a client names its version before moving it. After a
move, a client should read a record again before editing it.

Any write may have an `idempotency-key` header, which makes it safe to retry for a day. A repeat
isn't done again, and gets the first reply. A write that's refused doesn't use up its key. Each
client and each designer has keys of its own, and can use 1,000,000 in a day, memory permitting.

## Refusals

A refusal has a code in `error`, a `message`, and often the `field` that's at fault, which it names
as the caller's version does. A write that gets a 4xx changes nothing. The first table is in the
order of the checks, so a write with several of its faults is refused for the earliest.

| Status | `error` | Why a client's request is refused |
|-|-|-|
| 400 | `bad_request`, `unknown_name` | The body or the query can't be read, or the body has an unknown member beside `fields`. |
| 404 | `unknown_kind`, `not_found` | The caller's version has no such kind, or there's no such record. |
| 400 | `bad_request` | An edit's `id` isn't the one in its path. |
| 409 | `version_required` | The client has been moved, and the write names no version. |
| 409 | `wrong_version` | The write names a date that the client isn't pinned to. |
| 409 | `stale_revision` | The write names a revision that the record doesn't have now. |
| 400 | `bad_request` | `fields` isn't an object. |
| 422 | `invalid_field`, `record_too_large` | A field is unknown, missing, too long or of the wrong type, or what's sent holds too much. |
| 409 | `would_erase` | The edit or the delete would erase data that the caller can't see. |
| 422 | `record_too_large` | The record would hold too much, counting what the caller can't see. |

| Status | `error` | Why a designer's request is refused |
|-|-|-|
| 400 | `bad_request`, `unknown_name` | The body or the query can't be read, or the body has an unknown member. |
| 404 | `not_found` | The path names a version or a client that isn't there. |
| 409 | `old_date` | A new version's date isn't after the newest one's. |
| 422 | `future_date` | Its date is after today, in UTC. |
| 422 | `path_taken`, `needs_default` and others | One of its changes can't be made. `field` says which, and `message` says why. |
| 409 | `no_versions` | A client can't be added until a version has been published. |
| 422 | `unknown_version` | A client would be pinned to a date that has no version. |

| Status | `error` | Why anyone's request is refused |
|-|-|-|
| 401 | `bad_key` and others | The token or the key is missing or unknown, or its client has been removed. |
| 403 | `forbidden` | The route is for the other sort of caller. |
| 413 | `too_large` | The body is over 4 MiB for a record, or 2 MB for anything else. |
| 409 | `key_reused` | The idempotency key was already used for a different request. |
| 409 | `already_done` | The write was done under this key, so don't send it anew. Its reply isn't repeated, because the client has been moved since, or the reply had a client's key in it or was too large to keep. |
| 429 | `too_many` | The caller has used all of its idempotency keys, and `retry-after` says how long to wait. Retries and writes with no key still work. |
| 503, 507 | | The server is short of memory or disk space. |

## How it works

A record is stored as a list of values for each field, by position and with no names, so publishing
never rewrites it. An added field takes the next position, and a record that ends before that is
read as holding its default. A retired field keeps its position, and gives up its path.

| In src/ | What's there |
|-|-|
| versions.stet, clients.stet, record_routes.stet | The routes |
| state.stet | The stored tables, and the rules that every change to them has to pass |
| changes.stet, shape.stet | What each change does to a shape |
| records.stet, basis.stet | Reading, adding, editing and deleting one record, with the main claims |
| wire.stet | A record's JSON, in the caller's shape |
| view.stet, lens.stet | Carrying values between the caller's shape and what's stored, and what that may not lose |
| meaning.stet, sight.stet | Terms for the claims: what a record's JSON means, and what a client should see of the stored rows and may do to them |
| retries.stet | Withholding a kept reply from a client that's been moved since |
| scenes/ | Tests that run the whole server, in a file for each subject. They share calls.tests, ops.tests and setups.tests |

## What's proved, and what's only tested

`stet prove --thorough` proves the claims in the code, for every input. `stet test --thorough
--scripts` runs the tests, which try only some inputs.

Some things below are proved *of every route*, including any that's added later. The rest of what's
proved about records is proved of the four functions that read, add, edit and delete one, from the
parsed JSON to the stored row and back. It's only tested that each route passes them its caller,
path, query and body, and sends what they return.

### Reading a record and writing it back

It's proved that any record can be read in any version that has its kind. The reply is the stored
record with only that version's names and choices, and no required field is unset in it. A newer
choice is shown as its stand-in. Writing those values back is accepted, and leaves the stored record
identical. That holds however its integers are spelled, for any `number` that rounds to the same
double, and for a text that's over the caller's limit.

It's proved that an accepted write reads back as it was sent, and that its reply says the same. An
integer keeps its exact value, a text is kept whole, and a `number` is rounded to a double. A valid
new record is accepted unless it's refused for its version or is too large. So is a valid edit,
unless it's out of date, makes the record too large, or can't keep hidden list items or newer
choices. When a field is refused, the refusal names a field of the caller's version, or repeats a
name that the caller sent.

These proofs rest on a `number`'s stored text reading back as itself, which is checked on every
write of one. Parsing and printing JSON text, rounding a number, and turning a refusal into an HTTP
error are only tested. So is that different spellings of a `number` round alike, that a huge
exponent or a long run of digits is answered promptly, and that any reply fits in a request's body.
Lists of records are only tested too, though the same proved code writes each item.

### Data that a client can't see

It's proved of every route that no write loses the list items behind a single value, or changes a
field that the caller's version lacks in a record that's already there. Nor does a write lose a
newer choice, as long as the caller keeps its stand-in in that field. Replacing or clearing the
stand-in does erase the choice. A record is deleted only by a client whose version can show all of
it, apart from fields that the version has retired, and newer ones that are unset or hold just the
default that they were added with.

It's also proved that such a delete is accepted if it's up to date, and that a refused one changes
nothing. An edit leaves alone each field that's sent back unchanged, and in any other it puts each
newer choice that's kept where its stand-in was sent. In a new record, a field that the caller's
version has retired holds the default that it was retired with, and a newer field holds the one that
it was added with.

### Moves, revisions and retries

It's proved of every route that a client counts as moved once its pin has changed, and only then,
and that this is never undone. A record's revision likewise rises when the record changes, and only
then.

It's proved that a write is refused if it names any version but its client's, or names none once its
client has been moved. So is an edit or a delete that names any revision but its record's. Which
refusal comes first is only tested, and so is reading a delete's query. Everything about retries is
only tested, including the limit on keys.

### Limits on length

It's proved that a text has to meet only the limit in its sender's own version. A new record with a
longer text is refused, and nothing is stored. An edit is refused if it sends one more times than
its client is shown it in that field, but never for keeping those that were shown. No field of an
edited record gains a text that's over the limit, or another copy of one, even counting the items
that the client can't see. Which field and item the refusal names is only tested, and so is the
limit in its message.

### Versions and shapes

It's proved of every route that a published version is never edited or removed, that its shapes stay
the same, and that dates only rise. Only a designer publishes, or adds, moves or removes a client,
and a pin is always to a published date. Each shape keeps the fields, types and choices of those
before it, and a retired field never changes or comes back. No field lists a choice twice, and no
two paths overlap, unless one is a retired field's. Each record has the types, choices and required
fields of its kind's newest shape, and is within the limits on a record's size.

It's proved that publishing leaves each record and its revision alone, and that each client is then
shown the same values in the same shape. One change, if it's accepted, does what was asked to the
fields that it names, and leaves the others alone. So a new choice gets the stand-in that was named,
a default is the value that was sent, and only `limit_length` sets a limit. The default that a field
is retired with is within its limit. A date's entry in the report says that it's in use if a client
is pinned to it, and only then.

It's only tested that publishing applies every change, in order, to the kind that it names, and
saves the result. So it's proved that a saved limit is enforced, and only tested that a limit you
publish is saved, and the same goes for names, stand-ins and defaults. It's also only tested that a
valid change is accepted, that `rename` and `nest` refuse a field that isn't there, and that
`add_field` gives its field the path, `type`, `required`, `list` and `choices` that were asked for.
So are the limits on a kind's fields, choices and defaults, `GET /shapes`, and the rest of what
designers are sent, such as the report's dates and counts.

### Where the proofs stop

- Signing in, who may read what, crashes and races are only tested.
- The proofs don't rule out a panic, which fails the request and saves nothing.
- They take the library's word for the store and for JSON values, including a number's exact value.
- Those about records assume that the stored shapes and records fitted together before the request.
  That's proved of a new store and after every write, but rows that an earlier build saved aren't
  checked at startup. The store does test each change's own rows as it runs, for the rules about
  history, designers, pins, moves and revisions, and to see that shapes widen and records fit.
- The claims share a few one-line helpers with the code. So it's only tested that an older record
  holds an added field's default (`Shape.held`), and that a change passes over a retired field when
  it looks for a path (`Field.is_at`).

### The broadest tests

src/scenes/histories.tests runs random histories of changes and writes through the server, in every
version, and compares them with a model that replays the changes one at a time.
src/scenes/access.tests calls every route in every role, and checks that publishing makes no
difference to what an older client is sent. src/main.tests tries crashes, disk faults and generated
requests.

The scripts in test/ send the built server its largest inputs, 100,001 idempotency keys, and retries
straight after moves. slow/all_keys.py uses all 1,000,000 keys, and is run by hand.
