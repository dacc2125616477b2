// The routes for the orchestra's members and substitutes.
import format
import json { Json }
import server/http { Created, Reply, Request, Response, Staff }
import server/verbs { Verbs }
import ../player { Player }
import ../state { database, new_id }

pub fn add_routes(edit router: http.Router<Text>) { router.write("POST /players", add) }

data PlayerView is Json { id: Text, details: format.Flat<Player> }

fn view(id: Str, details: Player) -> PlayerView { PlayerView { id, details: format.Flat(details) } }

// allow(mass-assignment): a manager sets every one of a player's details.
fn add(manager: Staff<Text>, request: Request, new: Player) -> Response {
  id = new_id()
  database.write(request, manager, (state, _) => {
    state.add_player(id, new)
    Created(view(id, new)).respond()
  })
}
