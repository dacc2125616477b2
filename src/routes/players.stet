// The routes for the orchestra's members and substitutes.
import codec
import error
import format
import json { Json }
import text_search
import server/auth
import server/http { Created, Patch, Reply, Request, Response, SignedIn, Staff }
import server/verbs { Verbs }
import ../player { Player }
import ../state { database, new_id, write_as_manager, State }

pub fn add_routes(edit router: http.Router<Text>) {
  // allow(mass-assignment): a manager sets every one of a player's details.
  router.write("POST /players", add)
  router.read("GET /players", list)
  router.read("GET /players/:id", show)
  router.read("GET /me", show_own)
  router.write("PATCH /players/:id", change)
  router.write("POST /players/:id/token", issue_token)
  router.write("DELETE /players/:id/token", revoke_token)
}

pub data PlayerView { id: Text, details: format.Flat<Player> }
PlayerView is Json

fn view(id: Str, details: Player) -> PlayerView { PlayerView { id, details: format.Flat(details) } }

fn add(manager: Staff<Text>, request: Request, new: Player) -> Response {
  id = new_id()
  write_as_manager(request, manager, (state, _) => {
    state.add_player(id, new)
    Created(view(id, new)).respond()
  })
}

data PlayerList is Json { players: List<PlayerView> }

fn list(manager: Staff<Text>, request: Request) -> PlayerList {
  database.read(request, state => {
    ranked = state.all_players(manager).sorted_by(
      ((_, each)) => (
        text_search.fold(each.section),
        each.section[..],
        each.role is :substitute,
        each.rank,
      )
    )
    PlayerList { players: ranked.map(((id, details)) => view(id, details)) }
  })
}

fn show(caller: SignedIn<Text>, request: Request, id: Str) -> PlayerView {
  database.read(request, state => show_reply(state, caller, id))
}

pub fn show_reply(state: State, caller: SignedIn<Text>, id: Str) -> PlayerView {
  view(id, error.found(state.player(state.viewer(caller), id)))
}

fn show_own(caller: SignedIn<Text>, request: Request) -> PlayerView {
  show(caller, request, caller.id)
}

// allow(mass-assignment): a manager may change any of a player's details.
fn change(manager: Staff<Text>, request: Request, id: Str, patch: Patch<Player>) -> Response {
  write_as_manager(request, manager, (state, _) => {
    http.json_of(200, view(id, state.change_player(id, current => patch.applied_to(current))))
  })
}

fn issue_token(manager: Staff<Text>, request: Request, id: Str) -> Response {
  token = auth.new_token()
  write_as_manager(request, manager, (state, _) => {
    state.set_token(id, codec.hex(token.hash))
    http.json(201, json.object().put("player", id).finish()).with_token("token", token)
  })
}

fn revoke_token(manager: Staff<Text>, request: Request, id: Str) -> Response {
  write_as_manager(request, manager, (state, _) => {
    state.revoke_token(id)
    http.empty(204)
  })
}
