// The routes for doubling rates and fees.
import json { Json }
import server/http { Request, Response, Staff }
import server/verbs { Verbs }
import ../player { Label }
import ../seat { Rate }
import ../state { database }

pub fn add_routes(edit router: http.Router<Text>) {
  router.write("POST /rates", save_rate)
  router.read("GET /rates", list_rates)
}

data InstrumentRate is Json { instrument: Label, rate: Rate }

fn save_rate(manager: Staff<Text>, request: Request, new: InstrumentRate) -> Response {
  database.write(request, manager, (state, _) => {
    state.set_rate(new.instrument, new.rate)
    http.json_of(200, new)
  })
}

data RateList is Json { rates: Map<Text, Rate> }

fn list_rates(manager: Staff<Text>, request: Request) -> RateList {
  database.read(request, state => RateList { rates: state.all_rates(manager) })
}
