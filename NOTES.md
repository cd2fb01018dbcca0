# Notes

## Open questions
None.

## Rules that must always hold
1. Whichever version made or edited a record, I can read it if my version has its kind, and I'm never
   shown a required field that's unset. If I write back the same values, the stored record is identical,
   however my JSON library spells the numbers.
2. My edit never erases data that my version can't see, and never changes a field that my version lacks,
   even one with the same name as one of mine.
3. Replies and errors use only the field names and choices that my version knows.
4. A write that's accepted reads back, in my version, as I sent it. An integer is stored exactly, and a
   text is never cut short to fit.
5. My version never changes under me: what's published is never edited, and only a designer moves my pin.
   Publishing changes nothing that I read, and no record's revision.
6. A date isn't reported as unused while a client is pinned to it.
7. Every stored record fits its kind's newest shape, counting retired fields, and the defaults of those
   that were added since it was saved, though it may hold a text that's over a `max_length`. A shape
   accepts all that its kind's earlier ones did, and no two of its paths overlap, unless one is a retired
   field's.
8. My write is never read in a version other than the one that it names. Once I've been moved, it has to
   name the one that I'm pinned to.
9. A delete that names a revision never deletes any other.
10. Only my own version's limits on length bind me. No write of mine adds a text that's over one of them
    to a field, nor another copy of such a text.

## Other rules

### Versions and clients
- A version has 1 to 200 changes.
- A client is pinned to its version's date, not the day it joined, so a backdated version doesn't move it.
  That date is in use however long ago the client last called.
- Pinning a client to the date that it's on isn't a move. A client in the data of a build from before
  `version_required` counts as never moved, until its next move.

### Fields and defaults
- A field can become a list or be retired, but a group can't. An added field goes in an existing group
  or a new one, and comes after the others in replies and shapes.
- A retired field keeps its values, for the versions that have it. No later change names or moves it,
  and a group that it leaves empty is gone. Its path is free at once, and a field that takes it is a
  different one, which starts with no `max_length`.
- A record that was there before a field was added holds the default that it was added with, as does one
  that an older client adds later. One that's added in a version that has retired the field holds the
  default that it was retired with. With no default, the field is unset.
- A default is written as its field's value would be at that change, null means none, and `[]` won't do
  for a required field. Designers see it in a version's changes, with its numbers written as in a record's
  reply, and shapes don't list it.
- A default follows its field through later changes, like a stored value. So does a `max_length`, until
  another replaces it.
- The default that a field is retired with must be within its limit at that change. The one that it was
  added with needn't be within a later limit.

### Writes
- A field of my version that's left out or null is unset, whatever its defaults are. Any other is refused
  as unknown. A reply has every field of my version, with null or `[]` for one that's unset. A required
  list needs at least one item.
- Clearing a group leaves alone the fields in it that my version lacks.
- A write that changes nothing keeps its record's revision.
- A `version` of null names none. In a delete's query, a `version` or a `revision` that's empty or is sent
  twice gets 400, and other names are ignored.
- An `integer` is within ±(2^53 − 1), so that a client that holds numbers as doubles doesn't change it. It
  may be sent as any JSON number whose exact value is whole, such as `7.0` or `70e-1`, and `-0.0` is 0.
  Nothing is rounded to make it whole, and a reply has plain digits. A `revision` or a `max_length` may be
  sent as `7` or `7.0`, but `7.00` and `7e0` get 400.
- An error reports the first fault found. For a record, its `field` is a path inside `fields`, as in
  `contact.emails[1]`. A 400 for a body that can't be read has a path from the top of the body, if any.
- A text that's too long gets `invalid_field`, even if it also makes the record too large. In a list, the
  error names the first long item beyond those that I'm shown, unless any item has the wrong type.

### Hidden data
- Replacing or clearing a stand-in is a deliberate edit of a field that I can see, and is allowed, even
  though I may then delete the record. So if I'm shown `active` for `paused`, and send `closed` or null,
  `paused` is gone. If I send `active`, the field stays `paused`.
- Clearing a value that has hidden list items behind it gets 409.
- List items that I see as the same stand-in are paired off in order. If I send fewer, the last of the
  plain ones are dropped, and the rest keep their order. If I send some, but too few to keep every newer
  choice, I get 409.
- Hidden list items and newer choices block my delete. So does a field that was added after my version,
  unless it's unset or holds just the default that it was added with, so the default that it was later
  retired with can block it. A field that was retired in my version or earlier never does, and nor does a
  text that's over my limit.

### Sizes
- The name of a kind, a field or a group is 1 to 64 ASCII letters, digits, underscores or hyphens, a path
  has up to 8 names, and a choice is 1 to 64 bytes. A client's name is 1 to 200 code points.
- A kind has up to 200 fields and 2,000 choices, counting retired ones. All of its defaults together hold
  up to 400 values and 16 KiB of text, and one that's given both to add a field and to retire it counts
  twice.
- A record holds up to 2,000 values and 256 KiB of text, counting what the caller can't see, such as
  retired fields. A field that holds just one of its defaults doesn't count, whoever put that there.
- The limit on idempotency keys is a caller's only quota. The replies that are kept for retries can take
  half of the server's memory for a day.
