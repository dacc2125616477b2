// Tests of the whole server: who may use each route, and what survives a crash. The library's
// three searches find every route by themselves, including any that's added later.
import tasks
import server/access_test { Customer }
import server/request_search
import server/scenarios { anonymous, checkpoint, Reply, move_clock }
import server/two_worlds
import ./scenes {
  answer, flute_and_piccolo, hire, hire_flutes, hire_substitute, manager, move_to, need_flutes,
  phone, player_json, programme_on, reinstate, roster_of, schedule, seated, service_json, set_rate,
  with_server,
}

with scenarios

const managers_routes: List<Text> = [
  "GET POST /players",
  "PATCH /players/:id",
  "/players/:id/token",
  "/rates",
  "/fees",
  "POST /services",
  "PATCH DELETE /services/:id",
  "/services/:id/seats/*",
  "/services/:id/rotation",
  "POST /programmes",
  "/programmes/:id/seats/*",
  "/programmes/:id/rotation",
]

// Each "customer" is a substitute with an engagement of their own, which has a seat to spare.
fn set_up_substitute(name: Str) -> Customer {
  substitute = hire_substitute(name, instruments: flute_and_piccolo)
  set_rate("piccolo", "30")
  concert = schedule(5, title: "concert of {name}")
  _ = need_flutes(concert, 2, doubles: ["piccolo"])
  _ = phone(substitute, concert)

  week = programme_on(title: "programme of {name}")
  _ = (week.need_flutes(2), week.phone(substitute))

  // An oboist takes none of those seats.
  oboist =
    hire(player_json("oboist of {name}", 1, section: "oboes of {name}", instruments: ["oboe"]))
  _ = manager().post(
    "/services/{concert}/seats",
    `{"needs":[{"section":"oboes of ` + name + `","instrument":"oboe"}]}`,
  )
  _ = (answer(oboist, concert, "decline"), reinstate(oboist, concert, 3))

  // The substitute has also earned a fee.
  now = Moment.from_ms(checkpoint().at)
  played = manager()
    .post("/services", service_json("{now + 1m}", "{now + 1h}", "rehearsal of {name}"))
    .text_at("id")
  _ = (need_flutes(played, doubles: ["piccolo"]), phone(substitute, played))
  move_clock(2m)

  staff_only = managers_routes + ["/services/:id/calls/*", "/programmes/:id/calls/*"]
  Customer { people: [substitute.client], staff: [manager()], staff_only }
}

test "each route keeps substitutes apart, and keeps them from the managers' work" {
  set_time_limit(5m)
  access_test.run(with_server, set_up_substitute)
}

test "anyone may ask whether the server is up, but only a player has details of their own" {
  with_server(() => {
    expect anonymous().get("/healthz").status() == 200
    expect anonymous().get("/me").status() == 401
    expect manager().get("/me").status() == 404
  })
}

test "a member is refused all of the managers' work" {
  with_server(() => {
    ann = hire_flutes(["Ann"])[0]
    concert = schedule(5)
    _ = need_flutes(concert)
    week = programme_on()
    _ = week.need_flutes()
    for (method, path) in [
      ("GET", "/players"),
      ("POST", "/players"),
      ("PATCH", "/players/{ann.id}"),
      ("POST", "/players/{ann.id}/token"),
      ("DELETE", "/players/{ann.id}/token"),
      ("GET", "/rates"),
      ("POST", "/rates"),
      ("GET", "/fees"),
      ("POST", "/services"),
      ("PATCH", "/services/{concert}"),
      ("DELETE", "/services/{concert}"),
      ("POST", "/services/{concert}/rotation"),
      ("POST", "/services/{concert}/seats"),
      ("DELETE", "/services/{concert}/seats/1"),
      ("GET", "/services/{concert}/seats/1/substitutes"),
      ("POST", "/services/{concert}/seats/1/substitute"),
      ("POST", "/services/{concert}/seats/1/reinstate"),
      ("POST", "/programmes"),
      ("POST", "{week.path}/seats"),
      ("DELETE", "{week.path}/seats/1"),
      ("POST", "{week.path}/rotation"),
      ("GET", "{week.path}/seats/1/substitutes"),
      ("POST", "{week.path}/seats/1/substitute"),
    ] {
      expect ann.client.call(method, path, "").status() == 403
    }
  })
}

// A small section with low caps, so that a few requests can reach each limit.
fn set_up_section(name: Str) -> Customer {
  first = hire(player_json("{name} first", 1, instruments: flute_and_piccolo, weekly_cap: 2))
  second = hire(player_json("{name} second", 2, weekly_cap: 1))
  substitute = hire_substitute("{name} substitute", instruments: flute_and_piccolo, weekly_cap: 1)
  set_rate("piccolo", "30")

  (concert, clashing) = (schedule(5), schedule(5, hour: 20))
  _ = (need_flutes(concert, doubles: ["piccolo"]), need_flutes(clashing, 2))
  _ = (answer(first, concert, "accept"), answer(second, clashing, "decline"))
  _ = (reinstate(second, clashing), answer(second, clashing, "decline"))
  _ = phone(substitute, clashing)

  week = programme_on([14, 15])
  _ = (week.need_flutes(2, doubles: ["piccolo"]), week.answer(first, "accept"))
  _ = (week.answer(first, "decline"), week.phone(substitute), week.need_flutes())
  _ = (manager().delete("{week.path}/seats/2"), week.rotate())
  _ = (move_to(week.services[0], 16), move_to(concert, 4))
  Customer { people: [manager(), first.client, second.client, substitute.client] }
}

test "no sequence of requests breaks a rule" (seed: request_search.Seed) {
  set_time_limit(5m)
  request_search.run(with_server, seed, set_up_section)
}

test "a substitute can't tell that someone else has an engagement" {
  two_worlds.run(with_server, worlds => {
    (sam, tia) = (hire_substitute("Sam"), hire_substitute("Tia"))
    own = schedule(5)
    _ = (need_flutes(own), phone(sam, own))
    _ = worlds.secretly(owner: tia.client, outsiders: [sam.client, anonymous()], () => {
      hers = schedule(4)
      _ = (need_flutes(hers), phone(tia, hers))
      manager().get("/services/{hers}")
    })

    worlds.also_get(["/services?limit=1"])
  })
}

fn add_seat_once(service_id: Str, attempt: Int) -> Reply {
  manager()
    .with_header("idempotency-key", "key-{attempt}")
    .post("/services/{service_id}/seats", `{"needs":[{"section":"flutes","instrument":"flute"}]}`)
}

// This runs many times, with a crash, a power loss or a bad disk at each write in turn.
test "whatever fails, an acknowledged call is kept, and a retry doesn't call a second player" {
  with_server(() => {
    _ = hire_flutes(["Ann", "Bo", "Cy"])
    concert = schedule(5)
    replies = simulate(() => tasks.map_index(2, i => add_seat_once(concert, i)))
    for reply in replies {
      if reply.end is :status(200) {
        expect seated(reply).all(name => seated(roster_of(concert)).has(name))
      }
    }

    for i in 0..2 { expect add_seat_once(concert, i).status() == 200 }
    expect seated(roster_of(concert)) == ["Ann", "Bo"]
    expect seated(need_flutes(schedule(6))) == ["Cy"]
  })
}

test "whatever fails, a decline and the call that follows it are saved together" {
  with_server(() => {
    ann = hire_flutes(["Ann", "Bo"])[0]
    concert = schedule(5)
    _ = need_flutes(concert)
    reply = simulate(() => ann.client.post("/services/{concert}/calls/{ann.id}/decline", ""))

    is_declined = ann.client.get("/players/{ann.id}/calls").text_at("calls.0.status") == "declined"
    expect is_declined or reply.end is not :status(204)
    expect seated(roster_of(concert)) == [if is_declined { "Bo" } else { "Ann" }]
  })
}
