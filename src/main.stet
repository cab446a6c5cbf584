// A service that stores labeled measurements and answers grouped range queries.
// NOTES.md lists the rules that must always hold.

import cores
import semaphore
import settings
import system
import server/config
import server/http
import server/saved_state
import server/saved_state_disk
import ./access
import ./metrics
import ./query
import ./room
import ./samples
import ./series
import ./state { database }
import ./tokens
import ./turns

fn add_routes(edit router: http.Router<Text>) {
  tokens.add_routes(edit router)
  samples.add_routes(edit router)
  metrics.add_routes(edit router)
  series.add_routes(edit router)
  query.add_routes(edit router)
  router.health("/healthz", () => true)
}

pub fn main() {
  system.private_file_modes()  // so that this machine's other users can't read what it saves
  host = settings.host("HOST") else "127.0.0.1"
  port = settings.port("PORT") else 8080
  admin = config.token_from_env("ADMIN_TOKEN", "admin")
  quota = room.Quota { max_series: settings.int("MAX_SERIES", 0) else 500_000 }
  http_config = http.Config { max_body: 65_536, staff_role: access.admin_role }

  // Check the settings first, since opening the data may upgrade it, and that can't be undone.
  http_config.validate(host)
  with saved_state.Store = saved_state_disk.open(database),
      settings.Given = settings.give(quota),
      turns.Growth = semaphore.Semaphore.new(1) {
    cores.each(config.core_count(port), _ => {
      http.serve(
        host,
        port,
        http_config,
        request => access.sign_in(admin, request),
        http.coded_errors,
        add_routes,
        store: database.upkeep(),
      )
    })
  }
}
