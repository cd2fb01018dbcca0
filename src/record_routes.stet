// The routes by which clients read and write records, each in its own version's shape.
import json { Json }
import server/http { Created, Request, Response }
import server/verbs { Verbs }
import ./callers { Caller }
import ./queries { DeleteQuery, PageQuery }
import ./records {
  Edit, NewRecord, RecordReply, add_record, delete_record, edit_record, read_record, reply,
  view_for,
}
import ./retries
import ./state { database }
import ./values

pub fn add_routes(edit router: http.Router<Text>) {
  router.read("GET /records/:kind", list)
  router.read("GET /records/:kind/:id", show)
  router.write("DELETE /records/:kind/:id", delete)
  router.with(http.Options { max_body: values.max_json_bytes, cpu: 2s }, group => {
    group.write("POST /records/:kind", create)
    group.write("PUT /records/:kind/:id", update)
  })
}

data RecordPage { records: List<RecordReply>, next: Text? }
RecordPage is Json { writes_null = true }

fn list(caller: Caller, request: Request, kind: Str, wanted: PageQuery) -> RecordPage {
  database.read(request, state => {
    view = view_for(state, caller.id, kind)
    rows = state.records.all().under(kind)
    page = rows.page(wanted.from, wanted.limit, ((_, id), record) => some(reply(view, id, record)))
    RecordPage { records: page.items, next: page.next }
  })
}

fn show(caller: Caller, request: Request, kind: Str, id: Str) -> RecordReply {
  database.read(request, state => read_record(state, caller.id, kind, id))
}

fn create(caller: Caller, request: Request, kind: Str, new: NewRecord) -> Response {
  retries.write(request, caller, (state, tx) => {
    id = tx.new_id()
    Created(add_record(edit state, tx.user_id, kind, id, new)).respond()
  })
}

fn update(caller: Caller, request: Request, kind: Str, id: Str, sent: Edit) -> Response {
  retries.write(request, caller, (state, tx) => {
    http.json_of(200, edit_record(edit state, tx.user_id, kind, id, sent))
  })
}

fn delete(caller: Caller, request: Request, kind: Str, id: Str, sent: DeleteQuery) -> Response {
  retries.write(request, caller, (state, tx) => {
    delete_record(edit state, tx.user_id, kind, id, sent.basis())
    http.empty(204)
  })
}
