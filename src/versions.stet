// The routes by which designers publish dated versions.
import error
import json { Json }
import time { Date }
import server/http { Created, Request, Response }
import server/verbs { Verbs }
import ./callers { Designer }
import ./state { database, Version }

pub fn add_routes(edit router: http.Router<Text>) { router.write("POST /versions", publish) }

data NewVersion is Json { date: Date }
data VersionReply is Json { date: Date, published_at: Moment }

fn publish(designer: Designer, request: Request, new: NewVersion) -> Response {
  database.write(request, designer, (state, tx) => {
    if new.date > time.date(tx.now) {
      fail error.with_field(
        error.new(422, "can't be after today in UTC", code: "future_date"),
        "date",
      )
    }

    if not state.is_new_date(new.date) {
      fail error.with_field(
        error.conflict("must be after the newest version's", code: "old_date"),
        "date",
      )
    }

    state.versions.insert(new.date, Version { published_at: tx.now })
    Created(VersionReply { date: new.date, published_at: tx.now }).respond()
  })
}
