# Reviews

## 2027-01-07, at d0eaf85 (after `limit_length`)

**No bug was found.**

### For the owner to decide
Each of these was seen in the built server, and follows from README.md or NOTES.md. Each could still
hurt a user. The worst is first.

1. **An older client can erase a newer choice, and then delete the record.** `paused` has the stand-in
   `active`. An older client's delete of a paused record gets 409. It then sends `closed`, and then
   `active` again. Both get 200, `paused` is gone, and the same delete gets 204. Sending `[]` for a list
   erases `paused` too. SPEC.md says that an old client's edit never erases data its version can't see.
   Should these edits get 409?
2. **A write with no `version` that crosses a move can be stored with its values swapped.** A version
   swaps the names `a` and `b`, and a client is moved to it. Its `{"a": "A", "b": "B"}`, meant for the
   version it left, gets 201. That version then reads `{"a": "B", "b": "A"}`. Should `version` be required?
3. **A newer client can delete data that it can't see, and that older clients still use.** Once `email`
   is retired, a new client's delete of a record with an email gets 204. Should it get 409 while a client
   is pinned to a version that has the field?
4. **A write with no `revision` can erase a value that its client never saw.** An older client is shown
   `x` of the list `["x", "y"]`. A newer one reorders that to `["y", "x"]`. The older one sends `x` back,
   and the list is `["x", "x"]`. A delete has no such guard at all: one that's sent with `revision` 1, in
   its body and its query, deletes revision 2 and gets 204. Should edits and deletes need a `revision`?
5. **One long item that someone else stored blocks edits to the rest of its list** (NOTES.md's open
   question). An older client stores the tags `["gold", "vip"]`. A client with a limit of 3 gets 422 for
   adding `new`, for removing `vip`, and for reordering them, though it brings no long text of its own.
   To get through, it has to shorten or drop the other client's `gold`.
6. **A limit can be published that the field's own default is over.** One version adds a text with the
   default `unknown`, and limits it to 3. Its clients then read `unknown` in each record that an older
   client adds. The same default is refused when the field is retired. Should the limit be refused?

### What was tried
All of it was over HTTP, against the built server.
- **Limits:** texts at and just over one, with emoji, escaped and lone surrogates, combining marks, NUL
  and repeated keys. A `max_length` at each edge, malformed, on fields of other types and on a group.
  The error for an item at the longest path.
- **Random histories:** 112 of 400 steps, compared with a model written for this review. They mixed
  every change with reads, write-backs, new records, edits and deletes, through any version.
- **Upgrades and restarts:** each history began on the build from before `limit_length`, was killed and
  opened by this one, and was later killed again. Shapes, versions, clients and records came back byte
  for byte. The older build refuses this one's data, which this one can still open afterward.
- **Strangers, repeats and races:** no key and the wrong role, a retry after a 422 and after a restart,
  and 32 copies of one write, 16 at a time, which made one record. Twelve callers in two versions made
  600 edits to one record, with `revision`, and none was lost.
- **Size:** a limit over 50,000 records, 1,500 versions of 20 kinds, one version that limits 200 very
  large kinds, full pages of full records, and numbers with 4 MB of digits. No timed request took over
  0.3 s, and a restart with all of that took 2.3 s.

## 2027-01-07, at a15da0d (a second look, where the first didn't go)

**One small bug was found.** It loses and repeats no write.

### Bugs
1. **A write that's made just after a move can lose its reply on a retry.**
   - **Input:** publish 2020-01-01 with the kind `c` and 2020-01-02 with any change, and add the clients
     A and B. Then send these on one loopback connection, each as soon as the one before is answered:
     1. B: `POST /records/c` with `{"fields": {}}` and a new `idempotency-key`.
     2. A designer: `PUT /clients/A/version`, to the date that A isn't on.
     3. A: `POST /records/c` with `{"version": "<its new date>", "fields": {}}` and a new key. It gets 201.
     4. A: the same request again.
   - **Right answer:** step 4 gets step 3's 201, with the record's id. NOTES.md says that a repeat gets
     the first reply, unless the client has been moved *since*, or the reply had a key or was too large.
     None of those holds.
   - **What it did:** step 4 got 409 `already_done` in 402 of 1,000 rounds, and the first that did still
     got it 2 s later. So a client that missed the first reply never learns its record's id. It also
     happens if step 1 is A's own. It never did in 1,000 rounds with a pause of 2 ms before step 3, so
     it will be rare in use.

### For the owner to decide
These were seen in the built server too, and add to the six above. The worst is first.

1. **An edit with no `version` that crosses a move erases what its client couldn't see.** This is the
   second item above, but it needs no swapped names, which are all that README.md warns of. A newer
   version adds `phone`, and `paused` with the stand-in `active`. An older client reads a paused record
   that has a phone, and is then moved. It sends back the same `fields` with the right `revision`, and
   gets 200. The phone is now null, and the status is `active`. Should an edit have to name its `version`?
2. **A client does have a quota, if it makes its writes safe to retry.** NOTES.md says that it has none.
   After 100,000 idempotency keys in a day, each write with a new key gets 429 `too_many`, with a
   `retry-after` of up to a day. That's a little over one write a second, and an import got there in 40 s.
   Writes with no key still work. It's the server library's default. Should it be raised, or stated?
3. **One client's retry keys can cost other clients their replies.** With a memory limit of 512 MB, one
   client wrote back a 200 KB record unchanged 1,500 times, each under a new key. Another's retry of a
   5 KB record then got 409 `already_done`, though one of 50 KB had got its reply before. The room for
   200 KB records fell from about 1,640 to 570. Should the kept replies be on disk?
4. **A mistake in today's version can't be corrected until tomorrow.** Once a version dated today limits
   `name` to 5 instead of 50, a correction gets 409 `old_date` for today and 422 `future_date` for
   tomorrow. New clients join the wrong one meanwhile, unless they're given an older date. Should a
   version that has no clients be replaceable?
5. **A retired field can block an edit, and its client can't clear it.** A record is full because of its
   `note`, and `note` is retired. A new client is shown just the name "Ada", and gets 422
   `record_too_large` for changing that to "Adam". Should retired fields count toward a newer client's limit?
6. **A default that nobody sent can block an older client's delete.** `phone` is added with no default,
   and later retired with the default `none`. A client from before `phone` then gets 409 for deleting a
   record that the newest clients added, though no one ever gave it a phone. Should that default be ignored?

### What was tried
All of it was over HTTP, against the built server.
- **Numbers:** 600,000 values of a `number`, compared with Python's rounding and then written back. They
  included halfway cases, subnormals and exponents that overflow 64 bits.
- **Older data:** 30 random histories that began on the first build (140910b) or on the one before added
  fields (456a9a5), and were upgraded in one step or two. Every reply and retry came back byte for byte.
- **Retries and moves:** one key for two clients or two bodies, and retries after a delete, a removal, or
  a move and a kill. 3,000 writes were each sent three times while their client was moved back and forth,
  and none was doubled or read in the wrong version. 1,500 clients joined, moved and left, 12 at a time.
- **Files:** 25 stops during 25,000 large edits lost no answered write, and nor did a log that couldn't
  grow. A second server on the same folder is refused, even through a link. With a file damaged or gone,
  the server either had every record or refused to start, with one exception. A log that's cut in half
  after a `kill -9` is taken for a torn write, so it starts without the later records, and logs the cut.
- **Full memory:** large writes get 503, while reads, deletes and a restart still work.
- **Pages and long histories:** deleting records or moving clients while paging through them, kinds whose
  names begin alike, 100,000 kinds, and a client 3,000 versions behind. No timed request took over 0.1 s.
- **Odd input:** dates from the year 0 and around 1970, odd names, choices, paths and queries, invalid
  UTF-8, and unknown members in changes. `If-Match` is ignored, so it's no substitute for `revision`.
