# Dated Interface Versions

An HTTP service that keeps one copy of each record, and lets every client read and write it in the
shape that was current when that client joined. Designers publish dated changes, and see which dates
are still in use. SPEC.md has the brief, and NOTES.md has the rules and the limits.

## Running it

    stet build
    DESIGNER_TOKENS=dana:change-this-to-a-long-secret tmp/main

`DESIGNER_TOKENS` lists `name:token` pairs, separated by commas. `HOST`, `PORT` and `DATA` default to
127.0.0.1, 8080 and the folder `data`. In another shell:

```sh
api() { curl -s -H "authorization: Bearer $1" -X "$2" "127.0.0.1:8080$3" ${4:+--json "$4"}; echo; }
pick() { sed "s/.*\"$1\":\"\([^\"]*\)\".*/\1/"; }
dana=change-this-to-a-long-secret

# The first shape, and a client who joins while it's current.
api $dana POST /versions '{"date": "2026-01-01", "changes": [
  {"op": "add_kind", "kind": "customer", "fields": [
    {"field": "name", "type": "text", "required": true},
    {"field": "email", "type": "text"},
    {"field": "status", "type": "choice", "choices": ["active", "closed"]}]}]}'
old=$(api $dana POST /clients '{"name": "Old shop"}' | pick key)

# A better shape, and a client who joins after it.
api $dana POST /versions '{"date": "2026-06-01", "changes": [
  {"op": "make_list", "kind": "customer", "field": "email"},
  {"op": "rename", "kind": "customer", "field": "email", "to": "emails"},
  {"op": "nest", "kind": "customer", "field": "emails", "under": "contact"},
  {"op": "add_choice", "kind": "customer", "field": "status", "choice": "paused", "stand_in": "active"}]}'
new=$(api $dana POST /clients '{"name": "New shop"}' | pick key)

ada=/records/customer/$(api $new POST /records/customer '{"fields":
  {"name": "Ada", "contact": {"emails": ["a@x.org", "b@x.org"]}, "status": "paused"}}' | pick id)

api $old GET $ada
# "fields":{"name":"Ada","email":"a@x.org","status":"active"}
api $old PUT $ada '{"fields": {"name": "Ada", "email": "c@x.org", "status": "active"}}'
api $new GET $ada
# "fields":{"name":"Ada","contact":{"emails":["c@x.org","b@x.org"]},"status":"paused"}
api $old PUT $ada '{"fields": {"name": "Ada", "email": 7}}'
# {"error":"invalid_field","message":"email: must be text","field":"email"}
api $dana GET /versions
# {"versions":[{"date":"2026-01-01","in_use":true,"clients":1},{"date":"2026-06-01",…}]}
```

## Routes

| For designers | |
|-|-|
| `POST /versions` | Publishes `{date, changes}`. The changes apply in order, and all or none do |
| `GET /versions` | Every date, whether it's in use, and by how many clients |
| `GET /versions/:date` | That version's changes, and every kind's fields in it |
| `GET /versions/:date/clients` | The clients that are pinned to it |
| `POST /clients` | Adds `{name}`, pinned to the newest version unless `version` names another. Its `key` is shown once |
| `PUT /clients/:id/version` | Moves a client to `{version}`. From then on, each of its writes has to name its version |
| `DELETE /clients/:id` | Removes a client, and ends its key |

| For clients | |
|-|-|
| `GET /shapes` | The caller's version, and every kind's fields in it |
| `POST /records/:kind` | Adds `{version, fields}` |
| `GET /records/:kind` | Lists the records |
| `GET /records/:kind/:id` | `{id, version, revision, fields}` |
| `PUT /records/:kind/:id` | Replaces the `fields` that the caller can see. If `version` or `revision` is sent and is out of date, it gets 409, so send back the whole reply |
| `DELETE /records/:kind/:id` | Deletes the record, unless that would erase data that the caller can't see. Its query may name a `version`, a `revision` or both, which mean what they do in an edit |

A list of records or clients takes `?limit=` (1 to 100) and `?from=`, which is the last page's `next`.
A page of large records ends early. If a version's kinds take over 4 MiB to describe, `GET /shapes`
and `GET /versions/:date` have a `next` too, which is sent back in the same way.
`GET /healthz` is public.

A write may have an `idempotency-key` header, so that it's safe to retry for a day. **Each client can use
1,000,000 keys in a day,** memory permitting. Past that, a write with a new key gets 429 `too_many`,
with a `retry-after`, while retries and writes with no key still work. If the server's memory runs
short first, it gets 507 or 503.

**A delete's body is ignored,** so put what it's based on in its query, as in
`?version=2026-01-01&revision=2`. Its refusals come in this order: 400 for a query that can't be read,
404, and then the 409s `version_required` or `wrong_version`, `stale_revision` and `would_erase`.

**Clients: name your `version` in every write,** as in `{"version": "2026-01-01", "fields": {…}}`, or
`?version=2026-01-01` for a delete. A write that names any date but the one you're pinned to gets 409
`wrong_version`. You may leave it out until a designer first moves you to another date. From then on, a
new record, edit or delete without it gets 409 `version_required`, even after a restart or a move back.
Neither refusal changes anything. After a move, read a record again before you edit it. A retry under
the `idempotency-key` of a write that was done before the move gets 409 `already_done`, so don't send
that record again.

**Designers: check that a client names its version before you move it.** If it doesn't, all of its
writes are refused from then on, and moving it back won't undo that. Pinning a client to the date that
it's on isn't a move. A client in the data of a build from before `version_required` counts as never
moved, until its next move.

| A change's `op` | Its members, besides `kind` | An older client sees |
|-|-|-|
| `add_kind` | `fields`, each with a `field`, a `type` (`text`, `integer`, `number`, `boolean` or `choice`), and optionally `required`, `list` and `choices` | No such kind |
| `rename` | `field`, and its new name in `to` | The old name |
| `nest` | `field`, and the group to put it `under` | The field in its old place |
| `make_list` | `field` | The first item |
| `add_choice` | `field`, `choice` and an existing `stand_in` | The stand-in, or that one's own stand-in if it's newer too |
| `add_field` | Those of one field in `add_kind`, and optionally a `default` | No such field |
| `retire_field` | `field`, and optionally a `default` | The field, as before |
| `limit_length` | A text `field`, and its `max_length`, from 1 to 100,000 code points | Its own version's limit, if any |

A `field` is a dotted path, such as `contact.emails`. `rename` and `nest` can also name a whole group.

A `default` is what the field holds in a record that was made in a version without it, so a required
field needs one. A client's edit leaves alone the fields that its version lacks. A newer field blocks
its delete, unless that's unset or holds just the default that it was added with. A field that its
version has retired never does.

A `max_length` is listed in its field's shape, and in a list it's for each item. A write that gives the
field a longer text gets 422. **You may still read a longer one,** since another version or a default
can put it there. An edit can keep such a text, in any place in its list, and up to as many times as
you're shown it now in that field.

An earlier build may refuse the shapes and clients that this one saves, so keep a backup if you may need
to go back.

## How it works

A record is stored as a list of values for each field, by position and with no names, so publishing
never rewrites it. An added field takes the next position, and a record that ends before that is read
as holding its default. A retired field keeps its position, and gives up its path.

src/changes.stet works out each version's shape. src/wire.stet reads and writes JSON in the caller's
shape, and src/view.stet and src/lens.stet carry values between that and what's stored.
src/retries.stet withholds a kept reply from a client that's been moved since.
The claims are written in the terms of src/meaning.stet, which says what a record's JSON means, and
src/sight.stet, which says what a client should see of the stored rows.

## What's proved, and what's tested

The numbers are those of the rules in NOTES.md. A version's *shape* for a kind is its list of fields.

**Proved of every route,** including any that's added later (`State.rules` in src/state.stet):
- (2) No write loses the list items behind a single value. Nor does it lose a newer choice, as long as
  the caller keeps its stand-in in that field. Replacing or clearing the stand-in does erase the choice.
- (2) A record is deleted only by a client whose version can show all of it, apart from fields that it
  has retired, and newer ones that are unset or hold just the default they were added with.
- (11) No write changes a field that the caller's version lacks, in a record that's already there.
- (5) A published version is never edited or removed, its shapes stay the same, and dates only rise.
  Only a designer publishes, or adds, moves or removes a client. A pin is to a published date.
- (7) Each record has the types, choices and required fields of its kind's newest shape, and is within
  the limits on a record's size. It may hold a text that's over a `max_length`.
- (7) Each shape keeps the fields, types and choices of those before it. No field lists a choice twice,
  and no two paths overlap, unless one is a retired field's. A retired field never changes or comes back.
- A record's revision rises when it changes, and only then.
- (16) A client counts as moved once its pin has changed, and only then, and that's never undone.

**Proved of the functions that read, add, edit and delete one record** (src/records.stet), from the
parsed JSON to the stored row and back:
- (3) A read gives the stored record in the shape of the caller's pinned date, with only that shape's
  names and choices. A newer choice is shown as its stand-in, or that one's own if it's newer too.
- (10) Any record can be read in any version that has its kind, and no required field is unset there.
- (1, 10) Writing back the values that a read gives is accepted, and leaves the stored record
  identical, however its integers are spelled. The same goes for any `number` that rounds to the same
  double, and for a text that's over the caller's limit.
- (4, 8, 15) An accepted write reads back as it was sent, and its reply says the same. For an integer,
  that's its exact value, and for a text, it's all of it. A `number` is rounded to a double.
- (13) A new record with a text that's over the limit in the caller's version is refused, and nothing is
  stored. An edit that sends one is refused too, if it sends it more times than the caller is shown it in
  that field.
- (18) No field of an edited record gains a text that's over the caller's limit, or another copy of one,
  even counting the items that the caller can't see.
- (9, 16) A new record, an edit or a delete that names any version but the caller's is refused. So is
  one that names none, if its caller has been moved.
- (17) An edit or a delete that names any revision but the record's is refused. A delete that's refused
  changes nothing.
- An edit stores just what NOTES.md says: a field that's sent back unchanged is left alone, and in any
  other, each newer choice that's kept goes where its stand-in was sent.
- In a new record, a field that the caller's version has retired holds the default that it was retired
  with, and a newer field holds the one that it was added with.
- A valid record is accepted, unless it's refused for its version or is too large. So is a valid edit,
  unless it's out of date, makes the record too large, or gets one of NOTES.md's two 409s for hidden
  list items or newer choices. So is a delete that NOTES.md allows.
- (14) The only `max_length` that a text has to meet is the one in the caller's own version. An edit
  isn't refused for keeping the longer ones that it was shown, even if it changes the rest of their list.

**Also proved:**
- A record's JSON in a reply can be read back in as the same values, and whatever is read in has the
  types, choices and required fields of the caller's version.
- (3) When a field in a write is refused, the refusal names a field of the caller's version, or repeats
  a name that the caller sent.
- One change, if it's accepted, does what was asked to the fields that it names, and leaves the others
  alone. A new choice gets the stand-in that was named, and a default is the value that was sent. The
  exception is `add_field`: it's only tested that the new field gets the `type`, `required`, `list` and
  `choices` that were asked for.
- Only `limit_length` sets or changes a limit, and on just the text field that it names. The default
  that a field is retired with is within its limit.
- (12) Publishing leaves each record and its revision alone, and each client is shown the same values
  of it, in the same shape.
- (6) A date's entry in the report says that it's in use if a client is pinned to it, and only then.

**Where the proofs stop:**
- The rules about records go by the shape that was saved for each version. It's only tested that
  publishing applies every change, in order, to the kind that it names, and saves the result. So it's
  proved that a saved limit is enforced, and only tested that a limit you publish is saved. The same
  goes for names, stand-ins and defaults.
- They don't rule out a panic, which fails the request and saves nothing.
- They take the library's word for the store and for JSON values, including a number's exact value.
- Those about records take it that rule 7 held before the request. That's proved of a new store and
  after every write, but rows that an earlier build saved aren't checked at startup.
- The claims share a few one-line helpers with the code. So it's only tested that an older record holds
  an added field's default (`Shape.held`), and that a change passes over a retired field when it looks
  for a path (`Field.is_at`).

**Checked at run time:** that a `number`'s stored text reads back as itself, on each write of one. The
round trips above rest on that check. The store also tests each change against rule 5, the rules about
revisions and moves, and that its records fit and its shapes widen.

**Only tested:**
- That each handler passes its caller, path, query and body to those functions, and sends what they
  return.
- Parsing and printing JSON text, rounding a number, that a reply fits in a request's body, and turning
  a refusal into an HTTP error.
- That different spellings of a `number` round to the same double, and that a huge exponent or a long
  run of digits is answered promptly.
- Which 409 a write gets for its version, and that it gets that even if its fields are invalid. Also
  the order of a delete's refusals, and reading its query.
- Which field and item are named when a text is too long, and the limit that the message gives.
- That a valid change is accepted, and that `rename`, `nest` and `make_list` refuse a field that isn't
  there.
- The limits on a kind's fields, choices and defaults.
- That a retry isn't done again, and gets its first reply unless its client has been moved since,
  whatever the clock does. Also the limit on idempotency keys.
- Lists of records, though each item is written by the same proved code as a read. Also `GET /shapes`,
  that the report has every date and its count of clients, and the rest of what designers are sent.
- Signing in, who may read what, crashes and races.

One test runs random histories through the server: changes, edits, new records, deletes and invalid
records, of every type and through any version, as fields come and go and limits change. It compares
each version with a model that replays the changes one at a time, and writes the record back with its
numbers spelled in other ways. Another checks that publishing a version makes no difference to what an
older client is sent, and a third calls every route in every role. test/largest.py sends the largest
inputs through the built server, and the other scripts there send it 100,001 idempotency keys, and
retries straight after moves. slow/all_keys.py, which is run by hand, uses all 1,000,000 keys.
