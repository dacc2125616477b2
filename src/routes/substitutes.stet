// The routes for filling an empty seat by phone.
import json { Json }
import server/http { Request, Response, Staff }
import server/verbs { Verbs }
import ../state { database, write_as_manager }

pub fn add_routes(edit router: http.Router<Text>) {
  router.read("GET /services/:id/seats/:seat/substitutes", list)
  router.write("POST /services/:id/seats/:seat/substitute", book)
}

data Contact { id: Text, name: Text, phone: Text }
data PhoneList is Json { substitutes: List<Contact> }

fn list(manager: Staff<Text>, request: Request, id: Str, seat: Int) -> PhoneList {
  database.read(request, state => {
    found = state.substitutes_for(manager, id, seat)
    PhoneList {
      substitutes: found.map(((player_id, each)) => Contact {
        id: player_id,
        name: each.name,
        phone: each.phone,
      }),
    }
  })
}

data Acceptance is Json { player: Text }

fn book(manager: Staff<Text>, request: Request, id: Str, seat: Int, sent: Acceptance) -> Response {
  write_as_manager(request, manager, (state, _) => {
    state.book_substitute(id, seat, sent.player)
    http.json_of(200, state.whole_roster(manager, id))
  })
}
