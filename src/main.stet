// A site access service, which issues field engineers short passes for cell towers and slides them
// when the day changes. NOTES.md lists the rules that must always hold.
//
// Settings: DISPATCHERS is a list of name:token pairs, DATA is the folder for the data, HOST and
// PORT say where to listen, and HOSTS lists the names that the server answers to.

import cores
import settings
import system
import server/config
import server/http
import server/saved_state
import ./access
import ./day_routes
import ./directory_routes
import ./gate_routes
import ./key_routes
import ./offer_routes
import ./proofs/correcting_is_reporting  // These three are imported only to be proved.
import ./proofs/privacy
import ./proofs/rescue
import ./state { database }

fn add_routes(edit router: http.Router<access.Holder>) {
  // One of these requests can replace every pass of every open day. test/largest.stet tries that.
  router.with(http.Options { cpu: 10s, memory: 1 << 30 }, group => {
    directory_routes.add_routes(edit group)
    key_routes.add_routes(edit group)
  })

  // And one of these can try an emergency at every place in every open day.
  router.with(http.Options { cpu: 30s }, group => offer_routes.add_routes(edit group))

  day_routes.add_routes(edit router)
  gate_routes.add_routes(edit router)
  router.health("/healthz", () => true)
}

fn main() {
  system.private_file_modes()
  host = settings.host("HOST") else "127.0.0.1"
  port = settings.port("PORT") else 8080
  dispatchers = config.tokens_from_env("DISPATCHERS")
  http_config = http.Config { max_body: 65_536, staff_role: access.dispatcher_role }

  // Check the settings first, since opening the data may upgrade it, and that can't be undone.
  http_config.validate(host)
  with saved_state.Store = database.open(saved_state.Options { max_change_bytes: 256 << 20 }) {
    cores.each(config.core_count(port), _ => {
      http.serve(
        host,
        port,
        http_config,
        request => access.sign_in(request, dispatchers),
        http.coded_errors,
        add_routes,
        store: database.upkeep(),
      )
    })
  }
}
