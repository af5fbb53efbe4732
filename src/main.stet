// A mailbox that passes settlement files between a payments company and its banks. NOTES.md lists
// the rules that must always hold, and README.md says what checks each of them.

import cores
import settings
import system
import server/attachments
import server/config
import server/http
import server/saved_state
import ./access
import ./actions
import ./channels
import ./cutoff_list
import ./expiry
import ./parties
import ./privacy
import ./quotas
import ./reading
import ./receiving
import ./sending
import ./state { database }

// A file's bytes leave by one route only, which asks `access.content` for them.
claim never uses attachments.send except [reading.download]
claim never uses attachments.show

fn add_routes(edit router: http.Router<Text>) {
  parties.add_routes(edit router)
  channels.add_routes(edit router)
  sending.add_routes(edit router)
  receiving.add_routes(edit router)
  actions.add_routes(edit router)
  reading.add_routes(edit router)
  cutoff_list.add_routes(edit router)
  expiry.add_job(edit router)
  router.health("/healthz", () => true)
}

pub fn main() {
  system.private_file_modes()  // so that this machine's other users can't read what it saves
  host = settings.host("HOST") else "127.0.0.1"
  port = settings.port("PORT") else 8080
  operators = config.tokens_from_env("OPERATOR_TOKENS")
  http_config = http.Config { max_body: 65_536, staff_role: access.operator_role }

  // Check the settings first, since opening the data may upgrade it, and that can't be undone.
  http_config.validate(host)
  with saved_state.Store = database.open(saved_state.Options { files: quotas.limits }) {
    cores.each(config.core_count(port), _ => {
      http.serve(
        host,
        port,
        http_config,
        request => access.sign_in(operators, request),
        http.coded_errors,
        add_routes,
        store: database.upkeep(),
      )
    })
  }
}
