# Notes

## Open questions
SPEC.md is silent on these. Each says what the service does today.

- **May an old client clear a value, or delete a record, that has data it can't see?** No: it gets
  409. Dropping just a list's first item would show it the second, and a retry would then erase that.
- **Is replacing a stand-in an erasure?** No. A client that is shown `active` for `paused`, and sends
  `closed`, has edited a field that it can see, so the field becomes `closed`. If it sends `active`,
  the field stays `paused`.
- **When is a date "in use"?** While a client is pinned to it, however long ago that client last called.
- **May a version be dated in the future?** No, by the date in UTC. Versions can't be withdrawn and
  their dates only rise, so one mistyped year would stop all publishing.
- **Can a group of fields become a list?** No, only a field that holds one value can.

## Rules that must always hold
1. If I read a record and write it back unchanged, in any version, the stored record is identical.
2. My edit never erases data that my version can't see.
3. Replies and errors use only the field names and choices that my version knows.
4. A write that's accepted reads back, in my version, as I sent it.
5. My version never changes under me: what's published is never edited, and only a designer moves my pin.
6. A date isn't reported as unused while a client is pinned to it.
