// The routes for a service's seats, and for filling them.
import error
import json { Json }
import server/http { Request, Response, SignedIn, Staff }
import server/verbs { Verbs }
import ../roster { Roster }
import ../state { database, Need, write_as_manager, State }

pub fn add_routes(edit router: http.Router<Text>) {
  router.read("GET /services/:id/roster", show)
  router.write("POST /services/:id/seats", add_seats)
  router.write("DELETE /services/:id/seats/:seat", remove_seat)
  router.write("POST /services/:id/rotation", rotate)
  router.write("POST /services/:id/seats/:seat/reinstate", reinstate)
}

fn show(caller: SignedIn<Text>, request: Request, id: Str) -> Roster {
  database.read(request, state => show_reply(state, caller, id))
}

pub fn show_reply(state: State, caller: SignedIn<Text>, id: Str) -> Roster {
  error.found(state.roster(state.viewer(caller), id))
}

pub data Needs { needs: List<Need> }
pub Needs is Json

fn add_seats(manager: Staff<Text>, request: Request, id: Str, sent: Needs) -> Response {
  write_as_manager(request, manager, (state, tx) => {
    state.add_seats(id, sent.needs, tx.now)
    state.rotate(id, tx.now)
    http.json_of(200, state.whole_roster(manager, id))
  })
}

fn remove_seat(manager: Staff<Text>, request: Request, id: Str, seat: Int) -> Response {
  write_as_manager(request, manager, (state, tx) => {
    state.remove_seat(id, seat, tx.now)
    http.json_of(200, state.whole_roster(manager, id))
  })
}

fn rotate(manager: Staff<Text>, request: Request, id: Str) -> Response {
  write_as_manager(request, manager, (state, tx) => {
    state.rotate(id, tx.now)
    http.json_of(200, state.whole_roster(manager, id))
  })
}

data Reinstatement is Json { player: Text }

fn reinstate(
  manager: Staff<Text>,
  request: Request,
  id: Str,
  seat: Int,
  sent: Reinstatement,
) -> Response {
  write_as_manager(request, manager, (state, tx) => {
    state.reinstate(id, seat, sent.player, tx.now)
    http.json_of(200, state.whole_roster(manager, id))
  })
}
