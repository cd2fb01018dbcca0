// How a client's write is answered when it's repeated under the same idempotency key.
//
// The store keeps the first reply, which is in the version that the client had then. So each reply
// is kept with the client's count of moves, and is withheld once that has risen. The library's own
// `withhold_stored_responses` goes by the clock, so it can withhold replies from after the move
// too.
import error
import server/http { Request, Response }
import server/saved_state
import ./callers { Caller, calling_client }
import ./state { database, State }

// Like `database.write`, for a client whose reply is JSON or empty, with no headers of its own.
pub fn write(
  request: Request,
  caller: Caller,
  change: saved_state.Edit<State, Response>,
) -> Response {
  kept = database.write(request, caller, (state, tx) => {
    moves = calling_client(state, tx.user_id).moves
    change(edit state, edit tx).header("x-moves", "{moves}")
  })

  if not kept.is_repeat { return without_headers(kept) }
  if calling_client(database.state(), caller.id).moves > moves_before(kept) {
    return already_done(request)
  }

  without_headers(kept).as_repeat()
}

// Returns how many times the client had been moved when it was first sent this reply.
fn moves_before(kept: Response) -> Int {
  // A build that didn't count moves kept no count, and its clients start from 0.
  count = kept.get_header("x-moves") else return 0
  count.to_int() else panic("`write` kept a number there")
}

fn without_headers(kept: Response) -> Response {
  if kept.status == 204 { return http.empty(204) }
  http.bytes(kept.status, "application/json", kept.bytes() else panic("a record has no token"))
}

// This is what the library sends for a reply that it didn't keep.
fn already_done(request: Request) -> Response {
  refusal = error.conflict(
    "this write was already done, and its response isn't sent again. Fetch the current state instead",
    code: "already_done",
  )

  http.coded_errors(request, refusal).header("x-already-done", "1")
}
