// The routes for doubling rates and fees.
import error
import json { Json }
import server/http { Later, Request, Response, SignedIn, Staff }
import server/verbs { Verbs }
import ../label { Label }
import ../seat { Rate }
import ../slot { Period }
import ../state { database, write_as_manager, State }
import ../statement { Payroll, Statement }
import ./times { Dates, read_period }

pub fn add_routes(edit router: http.Router<Text>) {
  router.write("POST /rates", save_rate)
  router.read("GET /rates", list_rates)
  router.read("GET /players/:id/fees", show_statement)
  router.read("GET /fees", show_payroll)
}

data InstrumentRate is Json { instrument: Label, rate: Rate }

fn save_rate(manager: Staff<Text>, request: Request, new: InstrumentRate) -> Response {
  write_as_manager(request, manager, (state, _) => {
    state.set_rate(new.instrument, new.rate)
    http.json_of(200, new)
  })
}

data RateList is Json { rates: Map<Text, Rate> }

fn list_rates(manager: Staff<Text>, request: Request) -> RateList {
  database.read(request, state => RateList { rates: state.all_rates(manager) })
}

fn show_statement(
  caller: SignedIn<Text>,
  request: Request,
  id: Str,
  query: Later<Dates>,
) -> Statement {
  (period, now) = (read_period(request, query), Clock.now())
  database.read(request, state => statement_reply(state, caller, id, period, now))
}

pub fn statement_reply(
  state: State,
  caller: SignedIn<Text>,
  id: Str,
  period: Period,
  now: Moment,
) -> Statement {
  error.found(state.statement(state.viewer(caller), id, period, now))
}

fn show_payroll(manager: Staff<Text>, request: Request, query: Later<Dates>) -> Payroll {
  (period, now) = (read_period(request, query), Clock.now())
  database.read(request, state => state.payroll(manager, period, now))
}
