import tasks
import server/scenarios
import ../scenes {
  answer, hire, hire_flutes, hire_substitute, manager, need_flutes, phone, phone_list, player_json,
  roster_of, schedule, seated, set_rate, with_one_seat, with_server,
}

with scenarios

test "a manager gets a phone list, and records a substitute's acceptance" {
  with_server(() => {
    _ = hire_flutes(["Ann"])
    (tia, _, _) =
      (hire_substitute("Tia", 2), hire_substitute("Sam", 1), hire_substitute("Uma", 1, ["oboe"]))
    concert = schedule(5)
    expect need_flutes(concert, 2).int_at("empty_seats.0.seat") == 2

    listed = manager().get("/services/{concert}/seats/2/substitutes")
    expect listed.int_at("substitutes.size") == 2
      and listed.text_at("substitutes.0.phone") == "phone of Sam"

    booked = phone(tia, concert, 2)
    expect seated(booked) == ["Ann", "Tia"]
      and booked.text_at("sections.0.chairs.1.status") == "accepted"
  })
}

test "a substitute from another section is phoned last, and sits in the seat's section" {
  with_server(() => {
    sam = hire(player_json("Sam", 1, role: "substitute", section: "oboes"))
    (_, concert) = (hire_substitute("Tia", 2), with_one_seat(5))
    expect phone_list("/services/{concert}") == ["Tia", "Sam"]

    booked = phone(sam, concert)
    expect seated(booked) == ["Sam"] and booked.text_at("sections.0.section") == "flutes"
    expect booked.int_at("sections.size") == 1
    expect phone_list("/services/{concert}") == ["Tia"]
  })
}

test "a substitute has to be qualified, free and under their cap, and the seat empty" {
  with_server(() => {
    (sam, tia) = (hire_substitute("Sam", weekly_cap: 1), hire_substitute("Tia"))
    (concert, clashing, later) = (with_one_seat(5), with_one_seat(5), with_one_seat(6))
    set_rate("piccolo", "30")
    _ = need_flutes(concert, doubles: ["piccolo"])
    _ = need_flutes(concert)

    expect phone(sam, concert, 2).text_at("error") == "unqualified"
    expect phone(sam, concert, 1).status() == 200
    expect phone(tia, concert, 1).text_at("error") == "seat_taken"
    expect phone(sam, concert, 3).text_at("error") == "busy"
    expect phone(sam, clashing).text_at("error") == "busy"
    expect phone(sam, later).text_at("error") == "at_weekly_cap"
    expect phone(hire_flutes(["Ann"])[0], later).text_at("error") == "not_a_substitute"
    expect phone(tia, later, 2).status() == 404
  })
}

test "of two substitutes booked for one seat at once, only one gets it" {
  with_server(() => {
    (both, concert) = ([hire_substitute("Sam"), hire_substitute("Tia")], with_one_seat(5))
    statuses = simulate(only: [], () => tasks.map_index(2, i => phone(both[i], concert).status()))
    expect statuses.sorted() == [200, 409] and seated(roster_of(concert)).size == 1
  })
}

test "a substitute sees only their own engagements, whatever id they guess" {
  with_server(() => {
    (sam, tia) = (hire_substitute("Sam", 2), hire_substitute("Tia", 1))
    (together, hers) = (schedule(5), with_one_seat(6))
    _ = need_flutes(together, 3)
    _ = (phone(sam, together, 1), phone(tia, together, 2), phone(tia, hers))

    listed = sam.client.get("/services")
    expect listed.int_at("services.size") == 1 and listed.text_at("services.0.id") == together
    expect sam.client.get("/players/{sam.id}/calls").int_at("calls.size") == 1

    own = sam.client.get("/services/{together}/roster")
    expect seated(own) == ["Sam"] and own.int_at("sections.0.chairs.0.chair") == 2
    expect own.int_at("empty_seats.size") == 0

    missing = sam.client.get("/services/nothing")
    for path in [
      "/services/{hers}",
      "/services/{hers}/roster",
      "/players/{tia.id}",
      "/players/{tia.id}/calls",
    ] {
      guessed = sam.client.get(path)
      expect guessed.status() == 404 and guessed.body == missing.body
    }
  })
}

test "a substitute who backs out by phone stops seeing the engagement, and can be booked again" {
  with_server(() => {
    (sam, concert) = (hire_substitute("Sam"), with_one_seat(5))
    _ = phone(sam, concert)
    expect answer(sam, concert, "decline") == 403
    expect manager().post("/services/{concert}/calls/{sam.id}/decline", "").status() == 204

    expect sam.client.get("/services/{concert}").status() == 404
    expect sam.client.get("/services").body == `{"services":[]}`
    expect sam.client.get("/players/{sam.id}/calls").body == `{"calls":[]}`
    expect phone(sam, concert).status() == 200
      and sam.client.get("/services/{concert}").status() == 200
  })
}

test "a member who becomes a substitute stops seeing a call that they haven't accepted" {
  with_server(() => {
    (ann, concert) = (hire_flutes(["Ann"])[0], with_one_seat(5))
    _ = manager().patch("/players/{ann.id}", `{"role":"substitute"}`)
    expect ann.client.get("/services/{concert}").status() == 404
    expect ann.client.get("/players/{ann.id}/calls").body == `{"calls":[]}`
  })
}

test "someone else's cursor doesn't take a substitute outside their own list" {
  with_server(() => {
    (sam, tia) = (hire_substitute("Sam"), hire_substitute("Tia"))
    for day in 2..=4 {
      _ = (phone(sam, with_one_seat(day)), phone(tia, with_one_seat(day)))
    }

    for (own, other) in [(sam, tia), (tia, sam)] {
      cursor = other.client.get("/services?limit=1").text_at("next")
      guessed = own.client.get("/services?cursor={cursor}")
      theirs = other.client.get("/services")
      expect guessed.status() == 200
      expect [0, 1, 2].all(i => not guessed.contains(theirs.text_at("services.{i}.id")))
    }
  })
}
