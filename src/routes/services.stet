// The routes for the schedule of rehearsals and concerts.
import error
import json { Json }
import server/http { Created, Later, Patch, Reply, Request, Response, SignedIn, Staff }
import server/verbs { Verbs }
import ../player { Name }
import ../service { Kind, Service }
import ../slot { Period }
import ../state { database, new_id, write_as_manager, State }
import ./times { local_text, PagedDates, Paging, read_paged_period }
import ./views { service_view, ServiceView }

pub fn add_routes(edit router: http.Router<Text>) {
  router.write("POST /services", schedule)
  router.read("GET /services", list)
  router.read("GET /services/:id", show)
  router.write("PATCH /services/:id", change)
  router.write("DELETE /services/:id", cancel)
}

data NewService is Json { title: Name, kind: Kind, venue: Name, starts: Text, ends: Text }

fn NewService.service(self) -> Service {
  Service { title: @title, kind: @kind, venue: @venue, slot: times.read_slot(@starts, @ends) }
}

// What a manager would send to enter this service, so that an edit is checked as a new one is.
fn as_entered(found: Service) -> NewService {
  Service { title, kind, venue, slot, .. } = found
  (starts, ends) = (local_text(slot.starts, slot.offset), local_text(slot.ends, slot.offset))
  NewService { title, kind, venue, starts, ends }
}

fn schedule(manager: Staff<Text>, request: Request, new: NewService) -> Response {
  id = new_id()
  scheduled = new.service()
  write_as_manager(request, manager, (state, tx) => {
    state.schedule(id, scheduled, tx.now)
    Created(service_view(id, scheduled)).respond()
  })
}

pub data Schedule { services: List<ServiceView>, next: Text? }
Schedule is Json

fn list(caller: SignedIn<Text>, request: Request, query: Later<PagedDates>) -> Schedule {
  (period, paging) = read_paged_period(request, query)
  database.read(request, state => list_reply(state, caller, period, paging))
}

pub fn list_reply(
  state: State,
  caller: SignedIn<Text>,
  period: Period,
  paging: Paging,
) -> Schedule {
  page = state.schedule_page(state.viewer(caller), period, paging.cursor, paging.limit)
  Schedule { services: page.items.map(((id, found)) => service_view(id, found)), next: page.next }
}

fn show(caller: SignedIn<Text>, request: Request, id: Str) -> ServiceView {
  database.read(request, state => show_reply(state, caller, id))
}

pub fn show_reply(state: State, caller: SignedIn<Text>, id: Str) -> ServiceView {
  service_view(id, error.found(state.service(state.viewer(caller), id)))
}

fn change(manager: Staff<Text>, request: Request, id: Str, patch: Patch<NewService>) -> Response {
  write_as_manager(request, manager, (state, tx) => {
    current = as_entered(state.service_to_edit(manager, id, tx.now))
    edited = state.edit_service(id, patch.applied_to(current).service(), tx.now)
    http.json_of(200, service_view(id, edited))
  })
}

fn cancel(manager: Staff<Text>, request: Request, id: Str) -> Response {
  write_as_manager(request, manager, (state, tx) => {
    state.cancel(id, tx.now)
    http.empty(204)
  })
}
