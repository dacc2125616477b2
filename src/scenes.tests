// Helpers for the tests that run the real server on a simulated network, disk and clock. Each of
// those starts on Monday 2027-03-01, just after 09:00 UTC.
import json
import time
import server/scenarios { Reply, TestClient, as_user }
import ./main

const manager_token = "a-token-for-the-tests-only"

pub fn with_server(scene: fn()) {
  scenarios.run(main.main, settings: ["MANAGER_TOKENS=maria:{manager_token}"], scene)
}

pub fn manager() -> TestClient {
  as_user("maria").with_header("authorization", "Bearer {manager_token}")
}

pub const flute_and_piccolo: [Str] = ["flute", "piccolo"]

pub fn player_json(
  name: Str,
  rank: Int,
  role: Str = "member",
  section: Str = "flutes",
  instruments: [Str] = ["flute"],
  weekly_cap: Int = 8,
) -> Text {
  json.object()
    .put("name", name)
    .put("role", role)
    .put("section", section)
    .put("rank", rank)
    .put("instruments", instruments)
    .put("weekly_cap", weekly_cap)
    .put("phone", "phone of {name}")
    .finish()
}

pub data Person { id: Text, client: TestClient }

// Adds a player, and signs them in.
pub fn hire(details: Str) -> Person {
  added = manager().post("/players", details)
  id = added.text_at("id")
  issued = manager().post("/players/{id}/token", "")
  Person { id, client: as_user(added.text_at("name")).with_login(issued) }
}

pub fn service_json(starts: Str, ends: Str, title: Str = "Brahms 2") -> Text {
  json.object()
    .put("title", title)
    .put("kind", "concert")
    .put("venue", "Town Hall")
    .put("starts", starts)
    .put("ends", ends)
    .finish()
}

// Schedules three hours on that day of March 2027, and returns the service's id.
pub fn schedule(day: Int, hour: Int = 19, title: Str = "Brahms 2") -> Text {
  date = "2027-03-{day.zero_pad(2)}"
  body = service_json(
    "{date}T{hour.zero_pad(2)}:00:00Z",
    "{date}T{(hour + 3).zero_pad(2)}:00:00Z",
    title,
  )
  manager().post("/services", body).text_at("id")
}

pub fn edit_service(service_id: Str, changes: Str, by: TestClient = manager()) -> Reply {
  by.patch("/services/{service_id}", changes)
}

// Moves a service to three hours on that day of March 2027.
pub fn move_to(service_id: Str, day: Int, hour: Int = 19, by: TestClient = manager()) -> Reply {
  starts = time.parse("2027-03-{day.zero_pad(2)}T{hour.zero_pad(2)}:00:00Z")
    else panic("there's no such time")
  edit_service(service_id, times_json("{starts}", "{starts + 3h}"), by)
}

pub fn times_json(starts: Str, ends: Str) -> Text {
  json.object().put("starts", starts).put("ends", ends).finish()
}

pub fn set_rate(instrument: Str, rate: Str) {
  body = `{"instrument":"` + instrument + `","rate":` + rate + "}"
  expect manager().post("/rates", body).status() == 200
}

// Asks for `count` more flautists.
pub fn need_flutes(service_id: Str, count: Int = 1, doubles: [Str] = []) -> Reply {
  manager().post("/services/{service_id}/seats", flute_needs(count, doubles))
}

pub fn flute_needs(count: Int = 1, doubles: [Str] = []) -> Text {
  needs_json([need_json(count, doubles)])
}

pub fn needs_json(needs: [Text]) -> Text { "\{\"needs\":[{needs.join(",")}]}" }

pub fn need_json(
  count: Int = 1,
  doubles: [Str] = [],
  section: Str = "flutes",
  instrument: Str = "flute",
) -> Text {
  json.object()
    .put("section", section)
    .put("instrument", instrument)
    .put("doubles", doubles)
    .put("count", count)
    .finish()
}

// Schedules a service with one flute seat, which stays empty if no member can play.
pub fn with_one_seat(day: Int, hour: Int = 19, doubles: [Str] = []) -> Text {
  id = schedule(day, hour)
  _ = need_flutes(id, doubles: doubles)
  id
}

// The names in a roster's first section, from the front.
pub fn seated(roster: Reply) -> List<Text> {
  List.filled_by(
    roster.int_at("sections.0.chairs.size"),
    i => roster.text_at("sections.0.chairs.{i}.name"),
  )
}

pub fn roster_of(service_id: Str) -> Reply { manager().get("/services/{service_id}/roster") }

// Adds members who play the flute, ranked in that order.
pub fn hire_flutes(names: [Str]) -> List<Person> {
  List.filled_by(names.size, i => hire(player_json(names[i], i + 1)))
}

// Sends "accept" or "decline" for the person's own call, and returns the status.
pub fn answer(person: Person, service_id: Str, word: Str) -> Int {
  person.client.post("/services/{service_id}/calls/{person.id}/{word}", "").status()
}

pub fn hire_substitute(
  name: Str,
  rank: Int = 1,
  instruments: [Str] = ["flute"],
  weekly_cap: Int = 8,
) -> Person {
  hire(
    player_json(name, rank, role: "substitute", instruments: instruments, weekly_cap: weekly_cap)
  )
}

// The body of a request to book that person.
pub fn naming(person: Person) -> Text { json.object().put("player", person.id).finish() }

pub fn phone(person: Person, service_id: Str, seat: Int = 1) -> Reply {
  manager().post("/services/{service_id}/seats/{seat}/substitute", naming(person))
}

// The names on the phone list for seat 1 of the service or the programme at that path.
pub fn phone_list(path: Str) -> List<Text> {
  listed = manager().get("{path}/seats/1/substitutes")
  List.filled_by(listed.int_at("substitutes.size"), i => listed.text_at("substitutes.{i}.name"))
}

// A manager records "accept" or "decline" for the person's call.
pub fn record(person: Person, service_id: Str, word: Str) -> Reply {
  reply = manager().post("/services/{service_id}/calls/{person.id}/{word}", "")
  expect reply.status() == 204
  reply
}

pub fn reinstate(
  person: Person,
  service_id: Str,
  seat: Int = 1,
  by: TestClient = manager(),
) -> Reply {
  by.post("/services/{service_id}/seats/{seat}/reinstate", naming(person))
}

pub fn conflict_in(reply: Reply) -> Text {
  expect reply.status() == 409
  reply.text_at("error")
}

pub fn make_programme(
  service_ids: [Text],
  by: TestClient = manager(),
  title: Str = "Brahms week",
) -> Reply {
  by.post("/programmes", json.object().put("title", title).put("services", service_ids).finish())
}

// `path` is the programme's own, and `services` are the ids of its services.
pub data Series { path: Text, services: List<Text> }

// Makes a programme of the evenings of those days. The 8th is a Monday.
pub fn programme_on(days: [Int] = [8, 9, 10], title: Str = "Brahms week") -> Series {
  services = days.map(day => schedule(day, title: title))
  Series { path: "/programmes/{make_programme(services, title: title).text_at("id")}", services }
}

// The ids of the services in a programme, or on a page of the schedule.
pub fn service_ids(listed: Reply) -> List<Text> {
  List.filled_by(listed.int_at("services.size"), i => listed.text_at("services.{i}.id"))
}

pub fn Series.need_flutes(self, count: Int = 1, doubles: [Str] = []) -> Reply {
  manager().post("{@path}/seats", flute_needs(count, doubles))
}

pub fn Series.rotate(self) -> Reply { manager().post("{@path}/rotation", "") }

// Sends "accept" or "decline" for all of the person's calls, by their own token unless `by` is
// given.
pub fn Series.answer(self, person: Person, word: Str, by: TestClient? = none) -> Reply {
  (by else person.client).post("{@path}/calls/{person.id}/{word}", "")
}

pub fn Series.phone(self, person: Person, seat: Int = 1, by: TestClient = manager()) -> Reply {
  by.post("{@path}/seats/{seat}/substitute", naming(person))
}

// Each service's flutes from the front, and then a dash for each empty seat, as in "Ann Bea -".
pub fn rosters_in(programme: Reply) -> List<Text> {
  List.filled_by(programme.int_at("services.size"), i => {
    (roster, flutes) = ("services.{i}.roster", "services.{i}.roster.sections.0.chairs")
    if programme.int_at("{roster}.sections.size") == 0 { return "" }

    names = List.filled_by(
      programme.int_at("{flutes}.size"),
      at => programme.text_at("{flutes}.{at}.name"),
    )
    (names + List.filled(programme.int_at("{roster}.empty_seats.size"), Text("-"))).join(" ")
  })
}

pub fn Series.rosters(self) -> List<Text> { rosters_in(manager().get(@path)) }

// The first `size` of Ann, Bea, Cy and Di, in order of rank. Only Ann plays the piccolo.
pub fn hire_section<size>() -> [Person; size] {
  ann = hire_doublers(["Ann"])[0]
  var section = [ann; size]
  for at in 1..size {
    section[at] = hire(player_json(["Bea", "Cy", "Di"][at - 1], at + 1))
  }

  section
}

// Adds members who play the flute and the piccolo, ranked in that order.
pub fn hire_doublers(names: [Str]) -> List<Person> {
  set_rate("piccolo", "35.50")
  List.filled_by(
    names.size,
    i => hire(player_json(names[i], i + 1, instruments: flute_and_piccolo)),
  )
}

pub fn set_cap(person: Person, weekly_cap: Int) {
  body = json.object().put("weekly_cap", weekly_cap).finish()
  expect manager().patch("/players/{person.id}", body).status() == 200
}

// The status of each of their calls, in order of time.
pub fn statuses_of(person: Person) -> List<Text> {
  listed = manager().get("/players/{person.id}/calls")
  List.filled_by(listed.int_at("calls.size"), i => listed.text_at("calls.{i}.status"))
}
