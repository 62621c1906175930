// A service that turns messages about parcels into updates about the things that were ordered.
// NOTES.md lists the rules that must always hold, and README.md says what checks each one.

import cores
import settings
import system
import server/config
import server/http
import server/rules
import server/saved_state
import ./access { Who }
import ./agent
import ./buyer
import ./inbox
import ./issuing
import ./mailing
import ./outbox
import ./privacy
import ./recipient
import ./state { database }

fn add_routes(edit router: http.Router<Who>) {
  inbox.add_routes(edit router)
  issuing.add_routes(edit router)
  outbox.add_routes(edit router)
  buyer.add_routes(edit router)
  recipient.add_routes(edit router)
  agent.add_routes(edit router)
  router.health("/healthz", () => true)
}

// This saves nothing unless the data is from an older build.
fn upgrade_outbox() {
  for ids in mailing.overlooked(database.state()).chunks(1_000) {
    database.change(rules.no_caller(), (state, tx) => {
      tx.allow_when_full()
      mailing.mark_unsent(edit state, ids)
    })
  }
}

fn main() {
  system.private_file_modes()  // so that this machine's other users can't read what it saves
  host = settings.host("HOST") else "127.0.0.1"
  port = settings.port("PORT") else 8080
  shop_key = access.shop_key()
  http_config = http.Config { max_body: 262_144 }

  // A message is saved together with all of its updates, which may be hundreds of megabytes.
  store_options = saved_state.Options { max_change_bytes: system.no_limit }

  // Check the settings first, since opening the data may upgrade it, and that can't be undone.
  http_config.validate(host)
  with saved_state.Store = database.open(store_options) {
    upgrade_outbox()
    cores.each(config.core_count(port), _ => {
      http.serve(
        host,
        port,
        http_config,
        request => access.sign_in(request, shop_key),
        http.coded_errors,
        add_routes,
        store: database.upkeep(),
      )
    })
  }
}
