// Tests of filling a programme's seat by phone.
import server/scenarios { move_clock }
import ../scenes {
  conflict_in, flute_and_piccolo, hire_section, hire_substitute, make_programme, manager,
  need_flutes, Person, phone, phone_list, programme_on, reinstate, rosters_in, schedule, Series,
  service_ids, statuses_of, with_server,
}

with scenarios

test "a substitute takes a seat's whole gap or none of it, and sees only those services" {
  with_server(() => {
    (ann, sam) =
      (hire_section<4>()[0], hire_substitute("Sam", instruments: flute_and_piccolo, weekly_cap: 2))
    week = programme_on()
    _ = (week.need_flutes(doubles: ["piccolo"]), week.answer(ann, "decline"))
    expect week.rosters() == ["-", "-", "-"] and phone_list(week.path).is_empty()
    expect conflict_in(week.phone(sam)) == "at_weekly_cap" and statuses_of(sam).is_empty()
    hidden = sam.client.get(week.path)
    expect hidden.status() == 404 and hidden.body == sam.client.get("/programmes/unknown").body

    _ = reinstate(ann, week.services[0])
    expect phone_list(week.path) == ["Sam"] and rosters_in(week.phone(sam)) == ["Ann", "Sam", "Sam"]
    expect statuses_of(sam) == ["accepted", "accepted"]
    expect conflict_in(week.phone(sam)) == "seat_taken"
    expect conflict_in(manager().get("{week.path}/seats/1/substitutes")) == "seat_taken"

    _ = week.need_flutes(5)
    shown = sam.client.get(week.path)
    expect service_ids(shown) == week.services[1..] and not shown.contains(week.services[0])
    expect rosters_in(shown) == ["Sam", "Sam"]
    for word in ["accept", "decline"] { expect week.answer(sam, word).status() == 403 }
  })
}

test "doubling is paid for each service, to whoever played it" {
  with_server(() => {
    (ann, sam) = (hire_section<4>()[0], hire_substitute("Sam", instruments: flute_and_piccolo))
    services = [10, 13, 16].map(hour => schedule(1, hour))
    day = Series { path: "/programmes/{make_programme(services).text_at("id")}", services }
    _ = (day.need_flutes(doubles: ["piccolo"]), day.answer(ann, "accept"))

    move_clock(1h)
    expect day.answer(ann, "decline").status() == 204
    expect statuses_of(ann) == ["accepted", "declined", "declined"]
    expect rosters_in(day.phone(sam)) == ["Ann", "Sam", "Sam"]

    move_clock(6h)
    payroll = manager().get("/fees")
    expect ["players.0.total", "players.1.total", "total"].map(at => payroll.json_at(at))
      == ["35.50", "71.00", "106.50"]
    for reply in [day.rotate(), day.phone(sam), manager().get("{day.path}/seats/1/substitutes")] {
      expect conflict_in(reply) == "begun"
    }
  })
}

test "a substitute is refused as for one service, and busy at any is ahead of the cap" {
  with_server(() => {
    (week, clashing) = (programme_on(), schedule(10, hour: 20))
    (tia, sam) = (hire_substitute("Tia", 2), hire_substitute("Sam", 1))
    (uma, oli) =
      (hire_substitute("Uma", weekly_cap: 1), hire_substitute("Oli", instruments: ["oboe"]))
    _ = (week.need_flutes(), need_flutes(clashing), phone(uma, clashing))
    expect phone_list(week.path) == ["Sam", "Tia"]

    expect conflict_in(week.phone(uma)) == "busy" and conflict_in(week.phone(oli)) == "unqualified"
    expect conflict_in(week.phone(hire_section<4>()[0])) == "not_a_substitute"

    _ = week.phone(tia)
    nobody = Person { ..sam, id: "nobody" }
    expect week.phone(nobody, 2).status() == 404 and week.phone(nobody).status() == 400
    expect conflict_in(week.phone(oli)) == "seat_taken"
  })
}

test "a substitute who backs out of a programme sees none of it, and can be booked again" {
  with_server(() => {
    (sam, week) = (hire_substitute("Sam", weekly_cap: 3), programme_on())
    _ = (week.need_flutes(), week.phone(sam), week.answer(sam, "decline", by: manager()))
    expect sam.client.get(week.path).status() == 404
    expect rosters_in(week.phone(sam)) == ["Sam", "Sam", "Sam"]
  })
}
