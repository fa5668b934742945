// Receives a beamline's files into limited storage, and forecasts whether each planned scan fits.
// NOTES.md lists what must never happen, and `State.rules` in state/rules.stet enforces it.

import cores
import settings
import system
import server/attachments
import server/auth
import server/config
import server/http
import server/members
import server/saved_state
import ./access
import ./accounts
import ./attempts { Attempts, Tickets }
import ./file_routes
import ./privacy
import ./room
import ./scan_routes
import ./state { database }
import ./storage_routes
import ./storage_settings

fn add_routes(edit router: http.Router<Text>) {
  accounts.add_routes(edit router)
  scan_routes.add_routes(edit router)
  file_routes.add_routes(edit router)
  storage_routes.add_routes(edit router)
  router.health("/healthz", () => true)
}

fn sign_in(request: http.SignInRequest) -> auth.SignIn<Text> {
  members.identify_caller(request, database.members())
}

// The capacity is the only quota on files. An idempotency key keeps its reply in memory for a day.
const store_options: saved_state.Options = saved_state.Options {
  max_idempotency_keys_per_caller: 5_000,
  files: attachments.Options { max_bytes_per_owner: system.no_limit },
}

fn main() {
  system.private_file_modes()  // so that this machine's other users can't read what it saves
  host = settings.host("HOST") else "127.0.0.1"
  port = settings.port("PORT") else 8080
  storage = storage_settings.read()
  http_config = http.Config {
    max_body: 65_536,
    calls_per_tenant: 100,  // Each transfer keeps a file open, so one account could use them up.
    logged_params: ["id"],
    staff_role: access.operator_rank,
  }

  // Check the settings first, since opening the data may upgrade it, and that can't be undone.
  http_config.validate(host)
  with saved_state.Store = database.open(store_options), Attempts = Tickets() {
    // In this order, the queue gets a larger capacity and any cut-off uploads' bytes all at once.
    storage_settings.apply(storage)
    attempts.sweep_or_log()
    room.catch_up()

    members.add_admin_from_env("ADMIN_NAME", "ADMIN_PASSWORD", database, role: access.admin_rank)
    cores.each(config.core_count(port), _ => {
      http.serve(
        host,
        port,
        http_config,
        sign_in,
        http.coded_errors,
        add_routes,
        store: database.upkeep(),
      )
    })
  }
}
