// Tests of booking a member again after they've declined, or when they step in on the night.
import tasks
import server/scenarios { kill, move_clock, Reply, start }
import ../scenes {
  answer, conflict_in, flute_and_piccolo, hire_doublers, hire_section, hire_substitute, manager,
  need_flutes, Person, phone, record, reinstate, roster_of, schedule, seated, set_cap, set_rate,
  with_one_seat, with_server,
}

with scenarios

fn payroll_total() -> Text { manager().get("/fees").json_at("total") }

test "a decline that's recorded by mistake after a concert can be undone, and the fee is paid once" {
  with_server(() => {
    ann = hire_section<2>()[0]
    concert = with_one_seat(1, hour: 10, doubles: ["piccolo"])
    expect answer(ann, concert, "accept") == 204
    move_clock(1h)
    _ = record(ann, concert, "decline")
    expect payroll_total() == "0.00"
    expect conflict_in(manager().post("/services/{concert}/calls/{ann.id}/accept", ""))
      == "declined"

    booked = reinstate(ann, concert)
    expect booked.status() == 200 and seated(booked) == ["Ann"]
    expect booked.text_at("sections.0.chairs.0.status") == "accepted"
      and booked.int_at("sections.0.chairs.0.chair") == 1
    hers = ann.client.get("/players/{ann.id}/fees")
    expect hers.int_at("fees.size") == 1 and hers.json_at("fees.0.amount") == "35.50"
    expect conflict_in(reinstate(ann, concert)) == "seat_taken"

    _ = record(ann, concert, "decline")
    expect reinstate(ann, concert).status() == 200
    kill()
    start([])
    expect payroll_total() == "35.50" and manager().get("/fees").int_at("players.0.services") == 1
  })
}

test "a member can be reinstated in another seat, and has that seat's instruments and fee" {
  with_server(() => {
    [ann, bea, cy] = hire_section<3>()
    concert = with_one_seat(5, doubles: ["piccolo"])
    expect seated(need_flutes(concert)) == ["Ann", "Bea"]
    _ = (answer(ann, concert, "decline"), answer(bea, concert, "decline"))
    expect seated(roster_of(concert)) == ["Cy"]

    expect conflict_in(reinstate(ann, concert, 2)) == "seat_taken"
    expect conflict_in(reinstate(cy, concert, 1)) == "not_declined"
    expect conflict_in(reinstate(bea, concert, 1)) == "unqualified"

    _ = answer(cy, concert, "decline")
    booked = reinstate(ann, concert, 2)
    expect booked.status() == 200 and seated(booked) == ["Ann"]
    expect booked.int_at("empty_seats.size") == 1 and booked.int_at("empty_seats.0.seat") == 1

    hers = ann.client.get("/players/{ann.id}/calls")
    expect hers.int_at("calls.size") == 1 and hers.text_at("calls.0.status") == "accepted"
    expect hers.int_at("calls.0.seat") == 2 and hers.json_at("calls.0.doubles") == "[]"
    move_clock(24h * 7)
    expect payroll_total() == "0.00"
  })
}

test "reinstating a member uses no second turn" {
  with_server(() => {
    ann = hire_section<2>()[0]
    monday = with_one_seat(8, doubles: ["piccolo"])
    _ = answer(ann, monday, "decline")
    expect seated(need_flutes(schedule(9))) == ["Bea"]
    expect reinstate(ann, monday).status() == 200
    expect seated(need_flutes(schedule(10))) == ["Ann"]
  })
}

test "a reinstated member has to be free and under their cap" {
  with_server(() => {
    ann = hire_section<2>()[0]
    set_cap(ann, 1)
    first = with_one_seat(8, doubles: ["piccolo"])
    _ = answer(ann, first, "decline")
    clashing = with_one_seat(8, hour: 20, doubles: ["piccolo"])
    expect conflict_in(reinstate(ann, first)) == "busy"

    _ = answer(ann, clashing, "decline")
    expect seated(roster_of(with_one_seat(9, doubles: ["piccolo"]))) == ["Ann"]
    expect conflict_in(reinstate(ann, first)) == "at_weekly_cap"

    // Another section is refused first, though a substitute could come from one.
    _ = manager().patch("/players/{ann.id}", `{"section":"oboes"}`)
    expect conflict_in(reinstate(ann, first)) == "unqualified"

    _ = manager().patch("/players/{ann.id}", `{"section":"flutes","weekly_cap":2}`)
    expect reinstate(ann, first).status() == 200
  })
}

test "only a manager reinstates, and only a member who has declined" {
  with_server(() => {
    ([ann, bea], sam) = (hire_section<2>(), hire_substitute("Sam", instruments: flute_and_piccolo))
    concert = with_one_seat(5, doubles: ["piccolo"])
    _ = answer(ann, concert, "decline")
    for caller in [ann, sam] {
      expect reinstate(ann, concert, by: caller.client).status() == 403
    }

    expect roster_of(concert).int_at("empty_seats.size") == 1
    expect conflict_in(reinstate(bea, concert)) == "not_declined"

    _ = (phone(sam, concert), record(sam, concert, "decline"))
    expect conflict_in(reinstate(sam, concert)) == "not_declined"
    expect phone(sam, concert).status() == 200
  })
}

test "an unknown service, seat or player is refused as it is for a substitute" {
  with_server(() => {
    ann = hire_section<2>()[0]
    (concert, nobody) = (with_one_seat(5, doubles: ["piccolo"]), Person { ..ann, id: "nobody" })
    for (person, id, seat, status) in [
      (ann, "nothing", 1, 404),
      (nobody, concert[..], 2, 404),
      (nobody, concert[..], 1, 400),
    ] {
      refused = reinstate(person, id, seat)
      expect refused.status() == status and refused.body == phone(person, id, seat).body
    }
  })
}

test "a reinstated call is declined, or goes with its seat, as any other does" {
  with_server(() => {
    ann = hire_section<2>()[0]
    concert = with_one_seat(5, doubles: ["piccolo"])
    _ = (answer(ann, concert, "decline"), reinstate(ann, concert))
    expect answer(ann, concert, "decline") == 204 and answer(ann, concert, "accept") == 409
    expect seated(manager().post("/services/{concert}/rotation", "")).is_empty()

    _ = (reinstate(ann, concert), manager().delete("/services/{concert}/seats/1"))
    expect ann.client.get("/players/{ann.id}/calls").int_at("calls.size") == 0
    expect seated(need_flutes(concert, doubles: ["piccolo"])) == ["Ann"]
  })
}

test "of a reinstatement and two other bookings at once, none shares a seat or a player" {
  with_server(() => {
    ([ann, _], sam) = (hire_section<2>(), hire_substitute("Sam", instruments: flute_and_piccolo))
    clashing = [19, 20].map(hour => {
      id = with_one_seat(5, hour: hour, doubles: ["piccolo"])
      _ = answer(ann, id, "decline")
      id
    })

    statuses = simulate(only: [], () => tasks.map_index(3, i => {
      (if i < 2 { reinstate(ann, clashing[i]) } else { phone(sam, clashing[0]) }).status()
    }))

    outcome = (statuses, clashing.map(id => seated(roster_of(id)).join(" ")))
    expect outcome == ([200, 409, 409], ["Ann", ""]) or outcome == ([409, 200, 200], ["Sam", "Ann"])
  })
}

test "whatever fails, an acknowledged reinstatement is kept, and a retry doesn't pay twice" {
  with_server(() => {
    ann = hire_section<2>()[0]
    concert = with_one_seat(1, hour: 10, doubles: ["piccolo"])
    _ = answer(ann, concert, "decline")
    move_clock(1h)

    retrying = manager().with_header("idempotency-key", "once")
    reply = simulate(() => reinstate(ann, concert, by: retrying))
    expect reply.end is not :status(200) or payroll_total() == "35.50"
    expect reinstate(ann, concert, by: retrying).status() == 200 and payroll_total() == "35.50"
  })
}

// ## Stepping in

test "a member who steps in on the night is paid, and uses a turn" {
  with_server(() => {
    [ann, bea, _] = hire_doublers(["Ann", "Bea", "Cy"]) else panic("three were hired")
    tonight = with_one_seat(1, hour: 10, doubles: ["piccolo"])
    expect answer(ann, tonight, "accept") == 204
    move_clock(1h)
    expect conflict_in(reinstate(bea, tonight)) == "seat_taken"

    _ = record(ann, tonight, "decline")
    booked = reinstate(bea, tonight)
    expect booked.status() == 200 and seated(booked) == ["Bea"]
    expect booked.text_at("sections.0.chairs.0.status") == "accepted"

    payroll = manager().get("/fees")
    expect payroll.int_at("players.size") == 1 and payroll.text_at("players.0.name") == "Bea"
    expect payroll.json_at("players.0.total") == "35.50" and payroll_total() == "35.50"
    expect [8, 9, 10].flat_map(day => seated(need_flutes(schedule(day)))) == ["Cy", "Ann", "Bea"]
  })
}

test "a member steps in only after the start, under their cap, and if they aren't booked there" {
  with_server(() => {
    [ann, bea] = hire_doublers(["Ann", "Bea"]) else panic("two were hired")
    set_cap(bea, 0)
    tonight = schedule(1, hour: 10)
    expect need_flutes(tonight, 2, doubles: ["piccolo"]).int_at("empty_seats.0.seat") == 2
    expect [bea, ann].map(each => conflict_in(reinstate(each, tonight, 2)))
      == ["not_declined", "not_declined"]

    move_clock(1h)
    expect [bea, ann].map(each => conflict_in(reinstate(each, tonight, 2)))
      == ["at_weekly_cap", "not_declined"]
  })
}

test "whoever steps in has to be a member who's qualified and free" {
  with_server(() => {
    ([ann, bea], sam) = (hire_section<2>(), hire_substitute("Sam", instruments: flute_and_piccolo))
    (tonight, clashing) = (with_one_seat(1, hour: 10, doubles: ["piccolo"]), schedule(1, hour: 11))
    expect seated(need_flutes(clashing)) == ["Bea"]
    _ = answer(ann, tonight, "decline")
    set_cap(bea, 1)
    move_clock(1h)
    expect conflict_in(reinstate(sam, tonight)) == "not_declined"
    expect conflict_in(reinstate(bea, tonight)) == "unqualified"

    _ = manager().patch("/players/{bea.id}", `{"instruments":["flute","piccolo"]}`)
    expect conflict_in(reinstate(bea, tonight)) == "busy"
  })
}

test "a member who steps in to two seats at once has one of them, and one fee" {
  with_server(() => {
    set_rate("piccolo", "35.50")
    tonight = schedule(1, hour: 10)
    _ = need_flutes(tonight, 2, doubles: ["piccolo"])
    ann = hire_doublers(["Ann"])[0]
    move_clock(1h)

    statuses =
      simulate(only: [], () => tasks.map_index(2, i => reinstate(ann, tonight, i + 1).status()))
    expect statuses.sorted() == [200, 409] and payroll_total() == "35.50"
  })
}
