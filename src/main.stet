// A service that keeps one copy of each record, and shows it to each client in the shape of the
// dated version that the client is pinned to. NOTES.md lists what must always hold.

import cores
import settings
import system
import server/config
import server/http
import server/saved_state
import ./callers
import ./clients
import ./record_routes
import ./state { database }
import ./versions

fn add_routes(edit router: http.Router<Text>) {
  versions.add_routes(edit router)
  clients.add_routes(edit router)
  record_routes.add_routes(edit router)
  router.health("/healthz", () => true)
}

fn main() {
  system.private_file_modes()  // so that this machine's other users can't read what it saves
  host = settings.host("HOST") else "127.0.0.1"
  port = settings.port("PORT") else 8080
  designers = config.tokens_from_env("DESIGNER_TOKENS")
  http_config = http.Config { staff_role: callers.designer_role }
  store_options = saved_state.Options { max_idempotency_keys_per_caller: 1_000_000 }

  // Check the settings first, since opening the data may upgrade it, and that can't be undone.
  http_config.validate(host)
  with saved_state.Store = database.open(store_options) {
    cores.each(config.core_count(port), _ => {
      http.serve(
        host,
        port,
        http_config,
        request => callers.sign_in(designers, request),
        http.coded_errors,
        add_routes,
        store: database.upkeep(),
      )
    })
  }
}
