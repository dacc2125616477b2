// An orchestra's service call rota. NOTES.md lists the rules that must always hold, and README.md
// says how each of them is checked.

import codec
import cores
import settings
import system
import server/auth
import server/config
import server/http
import server/saved_state
import ./routes/calls
import ./routes/fees
import ./routes/players
import ./routes/privacy
import ./routes/programmes
import ./routes/rosters
import ./routes/services
import ./routes/substitutes
import ./state { database, manager_role }

fn add_routes(edit router: http.Router<Text>) {
  // Any other route is for managers only, so routes/privacy.stet covers all that a substitute can
  // ask.
  claim before http.Router.adds(_, route, _) {
    route.entry is :staff
      or route.text == "GET /healthz"
      or route.text == "GET /me"
      or route.text == "GET /players/:id"
      or route.text == "GET /players/:id/calls"
      or route.text == "GET /players/:id/fees"
      or route.text == "GET /services"
      or route.text == "GET /services/:id"
      or route.text == "GET /services/:id/roster"
      or route.text == "POST /services/:id/calls/:player/accept"
      or route.text == "POST /services/:id/calls/:player/decline"
      or route.text == "GET /programmes/:id"
      or route.text == "POST /programmes/:id/calls/:player/accept"
      or route.text == "POST /programmes/:id/calls/:player/decline"
  }

  players.add_routes(edit router)
  services.add_routes(edit router)
  rosters.add_routes(edit router)
  programmes.add_routes(edit router)
  calls.add_routes(edit router)
  substitutes.add_routes(edit router)
  fees.add_routes(edit router)
  router.health("/healthz", () => true)
}

// Managers' tokens come from a setting, and players' are issued by a manager.
fn sign_in(managers: config.Tokens, request: http.SignInRequest) -> auth.SignIn<Text> {
  if auth.verify_token(request.bearer(), managers) is some(proof) {
    return auth.by_proof(proof, manager_role)
  }

  auth.by_hash(request.bearer(), hash => {
    player_id = database.state().token_holder(codec.hex(hash)) else return :unknown
    :found(player_id, 0)
  })
}

pub fn main() {
  system.private_file_modes()  // so that this machine's other users can't read what it saves
  host = settings.host("HOST") else "127.0.0.1"
  port = settings.port("PORT") else 8080
  managers = config.tokens_from_env("MANAGER_TOKENS")

  http_config = http.Config {
    max_body: 65_536,
    staff_role: manager_role,
    logged_params: ["id", "player"],
  }

  // Check the settings first, since opening the data may upgrade it, and that can't be undone.
  http_config.validate(host)
  with saved_state.Store = database.open() {
    cores.each(config.core_count(port), _ => {
      http.serve(
        host,
        port,
        http_config,
        request => sign_in(managers, request),
        http.coded_errors,
        add_routes,
        store: database.upkeep(),
      )
    })
  }
}
