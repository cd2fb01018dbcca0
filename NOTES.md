# Notes

## Open questions
None.

## Rules that must always hold
1. If I read a record and write back the same values, in any version, the stored record is identical,
   however my JSON library spells the numbers in its fields.
2. My edit never erases data that my version can't see.
3. Replies and errors use only the field names and choices that my version knows.
4. A write that's accepted reads back, in my version, as I sent it.
5. My version never changes under me: what's published is never edited, and only a designer moves my pin.
6. A date isn't reported as unused while a client is pinned to it.
7. Every stored record fits its kind's newest shape, counting retired fields, and the defaults of those
   that were added since it was saved. A shape accepts all that its kind's earlier ones did, and no two
   of its paths overlap, unless one is a retired field's. A `max_length` limits what's sent, and not what
   a record may hold.
8. An integer that's accepted is stored as exactly the number that I sent.
9. A write that names a version is never read in another one.
10. Whichever version made or edited a record, every version that has its kind can read it and write it
    back unchanged. No one is ever shown a required field that's unset.
11. My edit never changes a field that my version lacks, even one with the same name as one of mine.
12. Publishing changes nothing that an older client reads, and no record's revision.
13. I can't add a record by sending a text that's longer than my version allows.
14. A limit never binds a client whose version is older than it.
15. A text is never cut short to fit.
16. Once I've been moved, none of my writes is carried out unless it names the version that I'm pinned to.
17. A delete that names a revision never deletes any other.
18. My edit never adds a text that's over my limit to a field, nor another copy of one.

## Other rules
- All clients share all records. Designers can't read or write them without a client's key.
- A client is pinned to its version's date, not the day it joined, so a backdated version doesn't move it.
- A date is in use while a client is pinned to it, however long ago that client last called.
- There's one version for each date, and it has 1 to 200 changes, in up to 2 MB of JSON. It can't be
  dated in the future, by the date in UTC.
- A field can become a list or be retired, but a group can't. An added field goes in an existing group
  or a new one, and comes after the others in replies and shapes.
- A retired field keeps its values, for the versions that have it. No later change names or moves it,
  and a group that it leaves empty is gone. Its path is free at once, and a field that takes it is a
  different one.
- A record that was there before a field was added holds the default that it was added with, as does one
  that an older client adds later. One that's added in a version that has retired the field holds the
  default that it was retired with. With no default, the field is unset.
- A default is written as its field's value would be at that change, and null means none. A required
  field needs one to be added or retired, and `[]` won't do. It follows its field through later changes,
  like a stored value. Designers see it in a version's changes, with its numbers written as in a
  record's reply, and shapes don't list it.
- A text field's `max_length` is 1 to 100,000 Unicode code points, for each item if it's a list. Only
  `limit_length` sets it. It follows its field through later changes, until another replaces it, and a
  field that takes a retired one's path starts with none.
- A new record with a text over my version's limit gets 422 `invalid_field`, even if that text also makes
  the record too large. So does an edit that has such a text more times than I'm shown it now in that
  field. Going from the start of a list, the error names the first long item beyond those. A longer text
  that's already stored is shown whole, and doesn't block my delete.
- The default that a field is retired with must be within its limit at that change. The one that it was
  added with needn't be within a later limit.
- In a write, a field of my version that's left out or null is unset, whatever its defaults are. Any
  other is refused as unknown. A reply has every field of my version, with null or `[]` for one that's
  unset. A required list needs at least one item.
- My edit leaves alone the fields that my version lacks, even if I clear the group that they're in.
- An error reports the first fault found. For a record, its `field` is a path inside `fields`, as in
  `contact.emails[1]`. A 400 for a body that can't be read has a path from the top of the body, if any.
- A write that changes nothing keeps its revision. One without `revision` overwrites or deletes what
  the caller can see, even if someone has just changed it.
- In a delete's query, a `version` or a `revision` that's empty or is sent twice gets 400. Other names
  are ignored.
- A `version` of null names none. 409 `wrong_version` and `version_required` come whatever is in
  `fields`. Before them come the 400 for a body that can't be read or has the wrong `id`, and the 404
  for a kind that the caller's version lacks or a record that isn't there.
- A write that repeats an `idempotency-key` within a day isn't done again, and gets the first reply.
  It gets 409 `already_done` instead if the client has been moved since, or the reply had a key in it
  or was too large to keep.
- Replacing or clearing a stand-in is a deliberate edit of a field that the client can see, and is
  allowed, even though that client may then delete the record. So if it's shown `active` for `paused`,
  and sends `closed` or null, `paused` is gone. If it sends `active`, the field stays `paused`.
- Clearing a value that has hidden list items behind it gets 409, as does deleting a record that has
  hidden data. A field that was retired in my version or earlier never blocks my delete. One that was
  added after my version does, unless it's unset or holds just the default that it was added with. So
  the default that it was later retired with can block my delete.
- List items that an old client sees as the same stand-in are paired off in order. If it sends fewer,
  the last of the plain ones are dropped, and the rest keep their order. If it sends some, but too
  few to keep every newer choice, it gets 409.
- An `integer` is within ±(2^53 − 1), and a `number` is rounded to a double, so that a client that
  holds numbers as doubles doesn't change them.
- An `integer` may be sent as any JSON number whose exact value is whole, such as `7.0` or `70e-1`, and
  `-0.0` is 0. Nothing is rounded to make it whole, and a reply has plain digits. A `revision` or a
  `max_length` may be sent as `7` or `7.0`, but `7.00` and `7e0` get 400.
- A name is 1 to 64 ASCII letters, digits, underscores or hyphens, a path has up to 8 names, and a
  choice is 1 to 64 bytes. A kind has up to 200 fields and 2,000 choices, counting retired ones. All of
  its defaults together hold up to 400 values and 16 KiB of text, and one that's given both to add a
  field and to retire it counts twice.
- A record holds up to 2,000 values and 256 KiB of text, counting what the caller can't see, such as
  retired fields. A field that holds just one of its defaults doesn't count, whoever put that there.
- A client's only quota is README.md's limit on idempotency keys, which each designer has too. The
  replies that are kept for retries can take half of the server's memory for a day.
