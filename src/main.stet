// A housing society's billing service. NOTES.md lists the rules that must always hold.
import cores
import settings
import system
import server/auth
import server/config
import server/http
import server/members
import server/private_rows
import server/saved_state
import ./access
import ./admin
import ./errors
import ./role { Role }
import ./routes/accounts
import ./routes/apartments
import ./routes/bills
import ./routes/fields
import ./routes/heads
import ./routes/interest_terms
import ./routes/payments
import ./routes/residents
import ./routes/runs
import ./state { database }

// Nothing calls these two. Importing them makes their claims the program's, so that proving just
// this file covers them too.
import ./privacy
import ./promises

// An apartment's rows can be read only by the officers and its residents. That takes this claim and
// those in src/access.stet.
claim never uses private_rows.read_as except [access.reader_for]

fn add_routes(edit router: http.Router<Text>) {
  accounts.add_routes(edit router)
  fields.add_routes(edit router)
  apartments.add_routes(edit router)
  residents.add_routes(edit router)
  heads.add_routes(edit router)
  interest_terms.add_routes(edit router)
  runs.add_routes(edit router)
  bills.add_routes(edit router)
  payments.add_routes(edit router)
  router.health("/healthz", () => true)
}

fn sign_in(request: http.SignInRequest) -> auth.SignIn<Text> {
  members.identify_caller(request, database.members())
}

// A run is one change, and only its quotas may limit its size.
const store_options = saved_state.Options { max_change_bytes: system.no_limit }

fn main() {
  system.private_file_modes()  // so that this machine's other users can't read what it saves
  host = settings.host("HOST") else "127.0.0.1"
  port = settings.port("PORT") else 8080
  http_config = http.Config { max_body: 65_536, staff_role: Role.admin.rank }

  // Check the settings first, since opening the data may upgrade it, and that can't be undone.
  http_config.validate(host)
  with saved_state.Store = database.open(store_options) {
    admin.install()
    cores.each(config.core_count(port), _ => {
      http.serve(
        host,
        port,
        http_config,
        sign_in,
        errors.respond,
        add_routes,
        store: database.upkeep(),
      )
    })
  }
}
