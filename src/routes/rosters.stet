// The routes for a service's seats, and for filling them.
import json { Json }
import server/http { Request, Response, Staff }
import server/verbs { Verbs }
import ../seat { Seat }
import ../state { database, Need }

pub fn add_routes(edit router: http.Router<Text>) {
  router.write("POST /services/:id/seats", add_seats)
}

data Needs is Json { needs: List<Need> }
data Seats is Json { seats: List<(Int, Seat)> }

fn add_seats(manager: Staff<Text>, request: Request, id: Str, sent: Needs) -> Response {
  database.write(request, manager, (state, tx) => {
    state.add_seats(id, sent.needs, tx.now)
    http.json_of(200, Seats { seats: state.seats_of(manager, id) })
  })
}
