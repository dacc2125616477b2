// The routes for making a programme, and for its seats.
import error
import format { Flat }
import json { Json }
import server/http { Created, Reply, Request, Response, SignedIn, Staff }
import server/verbs { Verbs }
import ../player { Name }
import ../programme { Programme, ServiceIds }
import ../roster { Roster }
import ../state { database, new_id, write_as_manager, State, Viewer }
import ./rosters { Needs }
import ./views { service_view, ServiceView }

pub fn add_routes(edit router: http.Router<Text>) {
  router.write("POST /programmes", make)
  router.read("GET /programmes/:id", show)
  router.write("DELETE /programmes/:id/seats/:seat", remove_seat)

  // At the limits, these make 3,600 calls, which takes about half of the second that a change gets.
  router.with(http.Options { cpu: 5s }, group => {
    group.write("POST /programmes/:id/seats", add_seats)
    group.write("POST /programmes/:id/rotation", rotate)
  })
}

pub data RosteredService { service: Flat<ServiceView>, roster: Roster }
pub data ProgrammeView { id: Text, title: Text, services: List<RosteredService> }
pub ProgrammeView is Json

pub fn view(state: State, viewer: Viewer, id: Str) -> ProgrammeView {
  (found, services) = error.found(state.programme(viewer, id))
  ProgrammeView {
    id,
    title: found.title,
    services: services.map(((service_id, each)) => RosteredService {
      service: Flat(service_view(service_id, each)),
      roster: state.roster(viewer, service_id) else panic("whoever sees a service sees its roster"),
    }),
  }
}

data NewProgramme is Json { title: Name, services: ServiceIds }

fn make(manager: Staff<Text>, request: Request, new: NewProgramme) -> Response {
  id = new_id()
  write_as_manager(request, manager, (state, tx) => {
    state.make_programme(id, Programme { title: new.title }, new.services, tx.now)
    Created(view(state, state.author(tx), id)).respond()
  })
}

fn show(caller: SignedIn<Text>, request: Request, id: Str) -> ProgrammeView {
  database.read(request, state => show_reply(state, caller, id))
}

pub fn show_reply(state: State, caller: SignedIn<Text>, id: Str) -> ProgrammeView {
  view(state, state.viewer(caller), id)
}

fn add_seats(manager: Staff<Text>, request: Request, id: Str, sent: Needs) -> Response {
  write_as_manager(request, manager, (state, tx) => {
    state.add_programme_seats(id, sent.needs, tx.now)
    state.rotate_programme(id, tx.now)
    http.json_of(200, view(state, state.author(tx), id))
  })
}

fn remove_seat(manager: Staff<Text>, request: Request, id: Str, seat: Int) -> Response {
  write_as_manager(request, manager, (state, tx) => {
    state.remove_programme_seat(id, seat, tx.now)
    http.json_of(200, view(state, state.author(tx), id))
  })
}

fn rotate(manager: Staff<Text>, request: Request, id: Str) -> Response {
  write_as_manager(request, manager, (state, tx) => {
    state.rotate_programme(id, tx.now)
    http.json_of(200, view(state, state.author(tx), id))
  })
}
