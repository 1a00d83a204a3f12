// Is the Discount Real: a service that keeps sellers' price histories, and judges their advertised
// discounts. NOTES.md lists the rules that must always hold, and README.md says what checks each.
import cores
import settings
import system
import server/auth
import server/config
import server/http
import server/members
import server/saved_state
import ./accounts
import ./catalog
import ./moderation
import ./posting
import ./sales
import ./shopping
import ./state { database, moderator_role }
import ./striking

fn add_routes(edit router: http.Router<Text>) {
  accounts.add_routes(edit router)
  catalog.add_routes(edit router)
  posting.add_routes(edit router)
  shopping.add_routes(edit router)
  sales.add_routes(edit router)
  moderation.add_routes(edit router)
  striking.add_routes(edit router)
  router.health("/healthz", () => true)
}

fn sign_in(request: http.SignInRequest) -> auth.SignIn<Text> {
  members.identify_caller(request, database.members())
}

fn main() {
  system.private_file_modes()  // so that this machine's other users can't read what it saves
  host = settings.host("HOST") else "127.0.0.1"
  port = settings.port("PORT") else 8080
  removed_moderator = settings.text("REMOVE_MODERATOR") else ""
  http_config = http.Config { max_body: 65_536, staff_role: moderator_role }

  // Check the settings first, since opening the data may upgrade it, and that can't be undone.
  http_config.validate(host)
  with saved_state.Store = database.open() {
    members.add_admin_from_env("MODERATOR_NAME", "MODERATOR_PASSWORD", database, moderator_role)

    // This comes second, so that it wins if both settings name one account.
    if not removed_moderator.is_empty() { accounts.remove_moderator(removed_moderator) }
    cores.each(config.core_count(port), _ => {
      http.serve(
        host,
        port,
        http_config,
        sign_in,
        http.coded_errors,
        add_routes,
        store: database.upkeep(),
      )
    })
  }
}
