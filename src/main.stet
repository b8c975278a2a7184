// A service that converts retired items across every saved inventory. NOTES.md lists the rules
// that must always hold, and README.md says what checks each of them.

import cores
import settings
import system
import server/config
import server/http
import server/saved_state
import ./access
import ./character_routes
import ./commit_routes
import ./item_routes
import ./migration_routes
import ./replies
import ./review_routes
import ./rollback_routes
import ./state { database }
import ./trial_routes

fn add_routes(edit router: http.Router<Text>) {
  // Every route needs a token, except the health check.
  claim before http.Router.adds(_, route, _) {
    route.entry is :credential or route.text == "GET /healthz"
  }

  item_routes.add_routes(edit router)
  character_routes.add_routes(edit router)
  migration_routes.add_routes(edit router)
  trial_routes.add_routes(edit router)
  commit_routes.add_routes(edit router)
  rollback_routes.add_routes(edit router)
  review_routes.add_routes(edit router)
  router.health("/healthz", () => true)
}

fn main() {
  system.private_file_modes()  // so that this machine's other users can't read what it saves
  host = settings.host("HOST") else "127.0.0.1"
  port = settings.port("PORT") else 8080
  tokens = access.tokens_from_env()

  // The time is for a trial, which reads every inventory.
  http_config = http.Config { max_body: 1_000_000, time_limit: 10m }

  // Check the settings first, since opening the data may upgrade it, and that can't be undone.
  http_config.validate(host)
  with saved_state.Store = database.open() {
    cores.each(config.core_count(port), _ => {
      http.serve(
        host,
        port,
        http_config,
        request => tokens.sign_in(request),
        replies.of_failure,
        add_routes,
        store: database.upkeep(),
      )
    })
  }
}
