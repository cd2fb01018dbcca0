// The routes by which clients join, move to another version and leave.
import codec
import error
import json { Json }
import time { Date }
import server/auth
import server/http { Request, Response }
import server/verbs { Verbs }
import ./callers { Caller, Designer, calling_client }
import ./descriptions { FieldReply, describe_kinds }
import ./queries { KindQuery, PageQuery }
import ./state { database, Client, ClientName, State }

pub fn add_routes(edit router: http.Router<Text>) {
  router.write("POST /clients", join)
  router.read("GET /versions/:date/clients", list_pinned)
  router.write("PUT /clients/:id/version", repin)
  router.write("DELETE /clients/:id", remove)
  router.read("GET /shapes", own_shapes)
}

data NewClient is Json { name: ClientName, version: Date? }
data ClientReply is Json { id: Text, name: Text, version: Date, joined_at: Moment }

fn reply(id: Str, client: Client) -> ClientReply {
  ClientReply { id, name: client.name, version: client.pinned_to, joined_at: client.joined_at }
}

fn join(designer: Designer, request: Request, new: NewClient) -> Response {
  key = auth.new_token()
  database.write(request, designer, (state, tx) => {
    pinned_to = (new.version else state.current_date())
      else fail error.conflict("publish a version first", code: "no_versions")
    check_published(state, pinned_to)

    id = tx.new_id()
    client = Client { name: new.name, key_hash: codec.hex(key.hash), pinned_to, joined_at: tx.now }
    state.clients.insert(id, client)
    http.json_of(201, reply(id, client)).with_token("key", key)
  })
}

fn check_published(state: State, date: Date) {
  if not state.versions.has(date) {
    fail error.with_field(
      error.new(422, "no version has that date", code: "unknown_version"),
      "version",
    )
  }
}

data ClientPage { clients: List<ClientReply>, next: Text? }
ClientPage is Json { writes_null = true }

fn list_pinned(_: Designer, request: Request, date: Date, wanted: PageQuery) -> ClientPage {
  database.read(request, state => {
    if not state.versions.has(date) { fail error.not_found() }
    rows = state.clients.all_with_key(it => it.pinned_to, date)
    page = rows.page(wanted.from, wanted.limit, (id, client) => some(reply(id, client)))
    ClientPage { clients: page.items, next: page.next }
  })
}

data NewPin is Json { version: Date }

fn repin(designer: Designer, request: Request, id: Str, new: NewPin) -> Response {
  database.write(request, designer, (state, _) => {
    var client = error.found(state.clients.get(id))
    check_published(state, new.version)

    if client.pinned_to != new.version {
      client.pinned_to = new.version
      client.moves += 1
      state.clients.put(id, client)
    }

    http.json_of(200, reply(id, client))
  })
}

fn remove(designer: Designer, request: Request, id: Str) -> Response {
  database.write(request, designer, (state, _) => {
    if not state.clients.has(id) { fail error.not_found() }
    state.clients.remove(id)
    http.empty(204)
  })
}

data OwnShapes is Json { version: Date, kinds: Map<Text, List<FieldReply>>, next: Text? }

fn own_shapes(caller: Caller, request: Request, wanted: KindQuery) -> OwnShapes {
  database.read(request, state => {
    version = calling_client(state, caller.id).pinned_to
    page = describe_kinds(state, version, wanted.from)
    OwnShapes { version, kinds: page.kinds, next: page.next }
  })
}
