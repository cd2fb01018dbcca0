// What a write is based on, and the refusal of one that's out of date.
import error
import time { Date }
import ./state { Client }

// The version and the revision that a write names. It may leave out either.
pub data Basis { version: Date?, revision: Int? }

// `revision` is the record's own, and is none for a new record.
//
// A client may be moved after it reads, or while its write is on the way. In its new version, a
// name may mean another field, and a field that it never saw would be erased by being left out.
pub fn Basis.check(self, client: Client, revision: Int?) {
  if @version is none and client.moves > 0 {
    fail error.conflict(
      "you've been moved to another version, so name yours in each write",
      code: "version_required",
    )
  }

  if @version is some(date) and date != client.pinned_to {
    fail error.conflict(
      "you're pinned to another version, so write in the one that GET /shapes gives",
      code: "wrong_version",
    )
  }

  if @revision is not none and @revision != revision {
    fail error.conflict("the record has changed since you read it", code: "stale_revision")
  }
}
