# Reviews

## 2027-01-07, at d0eaf85 (after `limit_length`)

**No bug was found.**

### For the owner to decide
Each of these was seen in the built server, and follows from README.md or NOTES.md. Each could still
hurt a user. The worst is first.

1. **An older client can erase a newer choice, and then delete the record.** `paused` has the stand-in
   `active`. An older client's delete of a paused record gets 409. It then sends `closed`, and then
   `active` again. Both get 200, `paused` is gone, and the same delete gets 204. Sending `[]` for a list
   erases `paused` too. SPEC.md says that an old client's edit never erases data its version can't see.
   Should these edits get 409?
2. **A write with no `version` that crosses a move can be stored with its values swapped.** A version
   swaps the names `a` and `b`, and a client is moved to it. Its `{"a": "A", "b": "B"}`, meant for the
   version it left, gets 201. That version then reads `{"a": "B", "b": "A"}`. Should `version` be required?
3. **A newer client can delete data that it can't see, and that older clients still use.** Once `email`
   is retired, a new client's delete of a record with an email gets 204. Should it get 409 while a client
   is pinned to a version that has the field?
4. **A write with no `revision` can erase a value that its client never saw.** An older client is shown
   `x` of the list `["x", "y"]`. A newer one reorders that to `["y", "x"]`. The older one sends `x` back,
   and the list is `["x", "x"]`. A delete has no such guard at all: one that's sent with `revision` 1, in
   its body and its query, deletes revision 2 and gets 204. Should edits and deletes need a `revision`?
5. **One long item that someone else stored blocks edits to the rest of its list** (NOTES.md's open
   question). An older client stores the tags `["gold", "vip"]`. A client with a limit of 3 gets 422 for
   adding `new`, for removing `vip`, and for reordering them, though it brings no long text of its own.
   To get through, it has to shorten or drop the other client's `gold`.
6. **A limit can be published that the field's own default is over.** One version adds a text with the
   default `unknown`, and limits it to 3. Its clients then read `unknown` in each record that an older
   client adds. The same default is refused when the field is retired. Should the limit be refused?

### What was tried
All of it was over HTTP, against the built server.
- **Limits:** texts at and just over one, with emoji, escaped and lone surrogates, combining marks, NUL
  and repeated keys. A `max_length` at each edge, malformed, on fields of other types and on a group.
  The error for an item at the longest path.
- **Random histories:** 112 of 400 steps, compared with a model written for this review. They mixed
  every change with reads, write-backs, new records, edits and deletes, through any version.
- **Upgrades and restarts:** each history began on the build from before `limit_length`, was killed and
  opened by this one, and was later killed again. Shapes, versions, clients and records came back byte
  for byte. The older build refuses this one's data, which this one can still open afterward.
- **Strangers, repeats and races:** no key and the wrong role, a retry after a 422 and after a restart,
  and 32 copies of one write, 16 at a time, which made one record. Twelve callers in two versions made
  600 edits to one record, with `revision`, and none was lost.
- **Size:** a limit over 50,000 records, 1,500 versions of 20 kinds, one version that limits 200 very
  large kinds, full pages of full records, and numbers with 4 MB of digits. No timed request took over
  0.3 s, and a restart with all of that took 2.3 s.
