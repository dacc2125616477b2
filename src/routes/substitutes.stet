// The routes for filling an empty seat by phone.
import json { Json }
import server/http { Request, Response, Staff }
import server/verbs { Verbs }
import ../player { Player }
import ../state { database, write_as_manager }
import ./programmes

pub fn add_routes(edit router: http.Router<Text>) {
  router.read("GET /services/:id/seats/:seat/substitutes", list)
  router.write("POST /services/:id/seats/:seat/substitute", book)
  router.read("GET /programmes/:id/seats/:seat/substitutes", list_for_programme)
  router.write("POST /programmes/:id/seats/:seat/substitute", book_for_programme)
}

data Contact { id: Text, name: Text, phone: Text }
data PhoneList is Json { substitutes: List<Contact> }

fn view(found: [(Text, Player)]) -> PhoneList {
  PhoneList {
    substitutes: found.map(((id, each)) => Contact { id, name: each.name, phone: each.phone }),
  }
}

fn list(manager: Staff<Text>, request: Request, id: Str, seat: Int) -> PhoneList {
  database.read(request, state => view(state.substitutes_for(manager, id, seat)))
}

fn list_for_programme(manager: Staff<Text>, request: Request, id: Str, seat: Int) -> PhoneList {
  now = Clock.now()
  database.read(request, state => view(state.programme_substitutes(manager, id, seat, now)))
}

data Acceptance is Json { player: Text }

fn book(manager: Staff<Text>, request: Request, id: Str, seat: Int, sent: Acceptance) -> Response {
  write_as_manager(request, manager, (state, _) => {
    state.book_substitute(id, seat, sent.player)
    http.json_of(200, state.whole_roster(manager, id))
  })
}

fn book_for_programme(
  manager: Staff<Text>,
  request: Request,
  id: Str,
  seat: Int,
  sent: Acceptance,
) -> Response {
  write_as_manager(request, manager, (state, tx) => {
    state.book_programme_substitute(id, seat, sent.player, tx.now)
    http.json_of(200, programmes.view(state, state.author(tx), id))
  })
}
