// Each scene is played twice, with a secret and without it. Sam then calls every route with every
// id from the scene, and has to be sent the same bytes both times.
import server/scenarios { anonymous, move_clock, Reply }
import server/two_worlds
import ../scenes {
  flute_and_piccolo, hire, hire_flutes, hire_substitute, make_programme, manager, need_flutes,
  Person, phone, player_json, programme_on, record, reinstate, roster_of, schedule, set_rate,
  with_server,
}

with scenarios

// Also asks for each list a row at a time, so that its cursor is compared.
fn hide_from(
  edit worlds: two_worlds.Worlds,
  sam: Person,
  owner: Person,
  make_secret: fn() -> Reply,
) {
  _ = worlds.secretly(owner: owner.client, outsiders: [sam.client, anonymous()], make_secret)
  worlds.also_get(["/services?limit=1", "/players/{sam.id}/calls?limit=1"])
}

// The search doesn't find these writes' arguments by itself.
fn try_to_answer(sam: Person, called: Person, service_id: Str) {
  for word in ["accept", "decline"] {
    expect sam.client.post("/services/{service_id}/calls/{called.id}/{word}", "").status() == 403
  }

  expect reinstate(called, service_id, by: sam.client).status() == 403
  expect make_programme([service_id, "unknown"], by: sam.client).status() == 403
}

test "a substitute can't tell that someone is booked behind them" {
  two_worlds.run(with_server, worlds => {
    (sam, tia, concert) = (hire_substitute("Sam", 1), hire_substitute("Tia", 2), schedule(5))
    _ = (need_flutes(concert, 2), phone(sam, concert, 1))
    hide_from(edit worlds, sam, tia, () => phone(tia, concert, 2))
  })
}

test "a substitute can't tell that another section has been called" {
  two_worlds.run(with_server, worlds => {
    (sam, concert) = (hire_substitute("Sam"), schedule(5))
    oboist = hire(player_json("Oli", 1, section: "oboes", instruments: ["oboe"]))
    _ = (need_flutes(concert), phone(sam, concert))
    hide_from(edit worlds, sam, oboist, () => {
      manager().post(
        "/services/{concert}/seats",
        `{"needs":[{"section":"oboes","instrument":"oboe","count":2}]}`,
      )
    })
  })
}

test "a substitute can't tell how a member ahead of them answered, or who took their place" {
  word = each("accept", "decline")
  two_worlds.run(with_server, worlds => {
    (ann, sam, concert) = (hire_flutes(["Ann"])[0], hire_substitute("Sam"), schedule(5))
    _ = (need_flutes(concert, 2), phone(sam, concert, 2), hire(player_json("Bo", 2)))
    hide_from(edit worlds, sam, ann, () => record(ann, concert, word))
    try_to_answer(sam, ann, concert)
  })
}

test "a substitute can't tell that someone behind them has backed out" {
  two_worlds.run(with_server, worlds => {
    (sam, tia, concert) = (hire_substitute("Sam", 1), hire_substitute("Tia", 2), schedule(5))
    _ = (need_flutes(concert, 2), phone(sam, concert, 1), phone(tia, concert, 2))
    hide_from(edit worlds, sam, tia, () => record(tia, concert, "decline"))
  })
}

test "a substitute can't tell that someone beside them has earned a fee" {
  two_worlds.run(with_server, worlds => {
    ann = hire(player_json("Ann", 1, instruments: flute_and_piccolo))
    (sam, concert) = (hire_substitute("Sam", instruments: flute_and_piccolo), schedule(1, hour: 10))
    set_rate("piccolo", "30")
    _ = (need_flutes(concert, 2, doubles: ["piccolo"]), phone(sam, concert, 2))
    hide_from(edit worlds, sam, ann, () => record(ann, concert, "accept"))
    try_to_answer(sam, ann, concert)

    move_clock(2h)
    expect sam.client.get("/players/{sam.id}/fees").json_at("total") == "30.00"
  })
}

test "a substitute can't tell that they have a call which they haven't accepted" {
  is_declined = each(false, true)
  two_worlds.run(with_server, worlds => {
    (sam, own) = (hire_substitute("Sam", instruments: flute_and_piccolo), schedule(5))
    (earlier, later) = (schedule(1, hour: 10), schedule(6))
    set_rate("piccolo", "30")
    _ = (need_flutes(own), phone(sam, own))

    // Only a member is called by the rotation.
    _ = manager().patch("/players/{sam.id}", `{"role":"member"}`)
    hide_from(edit worlds, sam, Person { id: "maria", client: manager() }, () => {
      for id in [earlier, later] {
        expect need_flutes(id, doubles: ["piccolo"]).text_at("sections.0.chairs.0.name") == "Sam"
        if is_declined { _ = record(sam, id, "decline") }
      }

      roster_of(later)
    })

    _ = manager().patch("/players/{sam.id}", `{"role":"substitute"}`)
    try_to_answer(sam, sam, later)
    move_clock(2h)
  })
}

test "a substitute can't tell that a programme has another service" {
  has_backed_out = each(false, true)
  two_worlds.run(with_server, worlds => {
    (sam, week) = (hire_substitute("Sam"), programme_on([8, 9]))
    _ = (week.need_flutes(), phone(sam, week.services[1]))
    if has_backed_out {
      _ = (phone(sam, week.services[0]), record(sam, week.services[0], "decline"))
    }

    hide_from(edit worlds, sam, Person { id: "maria", client: manager() }, () => {
      manager().delete("/services/{week.services[0]}")
    })

    try_to_answer(sam, sam, week.services[0])
    expect week.phone(sam, by: sam.client).status() == 403
  })
}

// This is the one thing that they can tell, and NOTES.md allows it.
test "when the player ahead of a substitute isn't replaced, only their chair's number changes" {
  with_server(() => {
    (ann, sam, concert) = (hire_flutes(["Ann"])[0], hire_substitute("Sam"), schedule(5))
    _ = (need_flutes(concert, 2), phone(sam, concert, 2))
    behind_ann = sam.client.get("/services/{concert}/roster")
    expect behind_ann.int_at("sections.0.chairs.0.chair") == 2

    _ = record(ann, concert, "decline")
    expect sam.client.get("/services/{concert}/roster").body
      == behind_ann.body.replace(`"chair":2`, `"chair":1`)
  })
}
