// The routes for seeing calls and answering them.
import error
import format { Flat }
import json { Json }
import server/http { Later, Request, Response, SignedIn }
import server/verbs { Verbs }
import ../call { Status }
import ../label { Label }
import ../seat { Seat }
import ../slot { Period }
import ../state { database, Engagement, State }
import ./times { PagedDates, Paging, read_paged_period }
import ./views { service_view, ServiceView }

pub fn add_routes(edit router: http.Router<Text>) {
  router.read("GET /players/:id/calls", list)
  router.write("POST /services/:id/calls/:player/accept", accept)
  router.write("POST /services/:id/calls/:player/decline", decline)
  router.write("POST /programmes/:id/calls/:player/accept", accept_programme)
  router.write("POST /programmes/:id/calls/:player/decline", decline_programme)
}

pub data CallView {
  service: ServiceView,
  status: Status,
  seat: Int,
  part: Flat<Seat>,
  lacks: List<Label>,
}

pub data CallList { calls: List<CallView>, next: Text? }
CallList is Json

pub fn view(engagement: Engagement) -> CallView {
  claim engagement.call.seat.are_lacked_by(result.lacks, engagement.player)

  CallView {
    service: service_view(engagement.service_id, engagement.service),
    status: engagement.call.status,
    seat: engagement.call.seat_number,
    part: Flat(engagement.call.seat),
    lacks: engagement.call.seat.lacked_by(engagement.player),
  }
}

fn list(caller: SignedIn<Text>, request: Request, id: Str, query: Later<PagedDates>) -> CallList {
  (period, paging) = read_paged_period(request, query)
  database.read(request, state => list_reply(state, caller, id, period, paging))
}

pub fn list_reply(
  state: State,
  caller: SignedIn<Text>,
  id: Str,
  period: Period,
  paging: Paging,
) -> CallList {
  page =
    error.found(state.calls_page(state.viewer(caller), id, period, paging.cursor, paging.limit))
  CallList { calls: page.items.map(each => view(each)), next: page.next }
}

fn accept(caller: SignedIn<Text>, request: Request, id: Str, player: Str) -> Response {
  database.write(request, caller, (state, tx) => {
    state.accept(state.author(tx), id, player, tx.now)
    http.empty(204)
  })
}

fn decline(caller: SignedIn<Text>, request: Request, id: Str, player: Str) -> Response {
  database.write(request, caller, (state, tx) => {
    state.decline(state.author(tx), id, player, tx.now)
    http.empty(204)
  })
}

fn accept_programme(caller: SignedIn<Text>, request: Request, id: Str, player: Str) -> Response {
  database.write(request, caller, (state, tx) => {
    state.accept_programme(state.author(tx), id, player, tx.now)
    http.empty(204)
  })
}

fn decline_programme(caller: SignedIn<Text>, request: Request, id: Str, player: Str) -> Response {
  database.write(request, caller, (state, tx) => {
    state.decline_programme(state.author(tx), id, player, tx.now)
    http.empty(204)
  })
}
