// Tests of moving a service.
import tasks
import server/scenarios { checkpoint, kill, move_clock, start }
import ../scenes {
  answer, conflict_in, edit_service, flute_and_piccolo, hire_flutes, hire_section, hire_substitute,
  manager, move_to, need_flutes, phone, programme_on, record, roster_of, schedule, seated,
  service_ids, service_json, set_cap, set_rate, statuses_of, times_json, with_server,
}

with scenarios

fn on_day(day: Int) -> Text {
  "?from=2027-03-{day.zero_pad(2)}&to=2027-03-{day.zero_pad(2)}"
}

test "every call goes with its service, and keeps its answer" {
  with_server(() => {
    (players, concert) = (hire_flutes(["Ann", "Bea", "Cy"]), schedule(5))
    _ = need_flutes(concert, 2)
    _ = (answer(players[0], concert, "accept"), answer(players[1], concert, "decline"))
    moved = move_to(concert, 15, hour: 14)
    expect moved.text_at("starts") == "2027-03-15T14:00:00Z"
    expect moved.text_at("ends") == "2027-03-15T17:00:00Z"

    for _ in 0..2 {
      expect manager().get("/services{on_day(5)}").int_at("services.size") == 0
      expect manager().get("/services{on_day(15)}").json_at("services") == "[{moved.body}]"
      for at, status in ["accepted", "declined", "called"] {
        (own, path) = (players[at].client, "/players/{players[at].id}/calls")
        expect own.get("{path}{on_day(5)}").int_at("calls.size") == 0
        expect own.get("{path}{on_day(15)}").json_at("calls.0.service") == moved.body
        expect statuses_of(players[at]) == [status]
      }

      kill()
      start([])
    }
  })
}

test "a move frees the old time, uses no turn and doesn't run the rotation" {
  with_server(() => {
    (_, concert) = (hire_flutes(["Ann", "Bea", "Cy"]), schedule(5))
    expect [concert, schedule(9), schedule(10)].flat_map(id => seated(need_flutes(id)))
      == ["Ann", "Bea", "Cy"]
    expect move_to(concert, 6).status() == 200
    expect seated(need_flutes(schedule(5))) == ["Ann"]

    // Bea is busy on the 9th, so a seat is left that she'd fit on the 11th.
    crowded = schedule(9)
    roster = need_flutes(crowded, 3)
    expect seated(roster) == ["Ann", "Cy"]
    expect move_to(crowded, 11).status() == 200 and roster_of(crowded).body == roster.body
  })
}

test "a moved service takes its new place in its programme, which is still answered as a whole" {
  with_server(() => {
    (ann, week) = (hire_flutes(["Ann", "Bea"])[0], programme_on())
    _ = week.need_flutes()
    expect "/programmes/{move_to(week.services[0], 11).text_at("programme")}" == week.path

    in_order = [1, 2, 0].map(at => week.services[at])
    expect service_ids(manager().get(week.path)) == in_order
    expect ann.client.get("/players/{ann.id}/calls").text_at("calls.2.service.id") == in_order[2]
    expect week.rosters() == ["Ann", "Ann", "Ann"]
    expect week.answer(ann, "decline").status() == 204 and week.rosters() == ["Bea", "Bea", "Bea"]
  })
}

test "a fee keeps its amount, and is earned at the new time and on the new date" {
  with_server(() => {
    (ann, sam) = (hire_section<4>()[0], hire_substitute("Sam", instruments: flute_and_piccolo))
    concert = schedule(5)
    _ = need_flutes(concert, doubles: ["piccolo"])
    _ = (answer(ann, concert, "decline"), phone(sam, concert))
    set_rate("piccolo", "50.00")

    soon = Moment.from_ms(checkpoint().at) + 5s
    moved = edit_service(concert, times_json("{soon}", "{soon + 1h}"))
    expect moved.status() == 200 and sam.client.get("/services/{concert}").body == moved.body
    expect manager().get("/fees").int_at("players.size") == 0

    move_clock(5s)
    expect conflict_in(edit_service(concert, `{"venue":"Annex"}`)) == "begun"
    expect conflict_in(move_to(concert, 5)) == "begun"

    payroll = manager().get("/fees{on_day(1)}")
    expect payroll.int_at("players.size") == 1 and payroll.text_at("players.0.player") == sam.id
    expect payroll.json_at("total") == "35.50"
    expect manager().get("/fees{on_day(5)}").int_at("players.size") == 0
  })
}

test "a service that's put off can be answered after its old time" {
  with_server(() => {
    (ann, concert) = (hire_flutes(["Ann"])[0], schedule(1, hour: 10))
    _ = (need_flutes(concert), move_to(concert, 5))
    move_clock(24h)
    expect answer(ann, concert, "accept") == 204
  })
}

test "a time that's left out stays at the same moment" {
  with_server(() => {
    concert = schedule(5)
    expect edit_service(concert, `{"ends":"2027-03-05T23:00:00Z"}`).text_at("starts")
      == "2027-03-05T19:00:00Z"

    moved = edit_service(concert, `{"starts":"2027-03-05T19:30:00+01:00"}`)
    expect moved.text_at("starts") == "2027-03-05T19:30:00+01:00"
    expect moved.text_at("ends") == "2027-03-06T00:00:00+01:00"
    expect edit_service(concert, `{"ends":"2027-03-05T23:00:00Z"}`).body == moved.body

    for (starts, ends) in [
      ("2027-03-05T19:00:00.000001-23:59", "2027-03-06T19:00:00.999999Z"),
      ("9999-12-31T23:00:00+05:00", "9999-12-31T22:00:00Z"),
    ] {
      odd = manager().post("/services", service_json(starts, ends))
      expect edit_service(odd.text_at("id"), `{}`).body == odd.body
    }
  })
}

test "an edit's times are refused just as a new service's are, and then nothing changes" {
  with_server(() => {
    concert = schedule(5)
    before = manager().get("/services/{concert}").body
    expect edit_service(concert, `{"venue":"Annex","ends":"2027-03-05T18:00:00Z"}`).text_at("field")
      == "ends"

    for (field, starts, ends) in [
      ("starts", "2020-03-05T19:00:00Z", "2020-03-05T22:00:00Z"),
      ("starts", "2027-03-05T19:00:00", "2027-03-05T22:00:00Z"),
      ("ends", "2027-03-05T19:00:00Z", "tonight"),
      ("ends", "2027-03-05T19:00:00Z", "2027-03-06T19:00:01Z"),
    ] {
      refused = edit_service(concert, times_json(starts, ends))
      expect refused.status() == 400 and refused.text_at("field") == field
      expect refused.body == manager().post("/services", service_json(starts, ends)).body
    }

    expect manager().get("/services/{concert}").body == before
  })
}

// ## Room for a move

test "a move is refused while it would put a player in two places" {
  with_server(() => {
    (ann, sam) = (hire_flutes(["Ann"])[0], hire_substitute("Sam"))
    (concert, other) = (schedule(5), schedule(6))
    _ = (need_flutes(concert, 2), phone(sam, concert, 2), need_flutes(other))
    before = manager().get("/services").body

    refused =
      edit_service(concert, service_json("2027-03-06T21:59:00Z", "2027-03-06T23:00:00Z", "New"))
    expect conflict_in(refused) == "busy" and refused.text_at("message").contains("seat 1 ")
    expect manager().get("/services").body == before

    // It may be back to back with another, or overlap its own old time.
    expect move_to(concert, 6, hour: 22).status() == 200
    expect move_to(concert, 6, hour: 23).status() == 200

    _ = (record(ann, other, "decline"), phone(sam, other))
    expect move_to(concert, 6).text_at("message").contains("seat 2 ")
  })
}

test "a declined call never stops a move, at either service" {
  with_server(() => {
    (ann, both) = (hire_flutes(["Ann"])[0], [schedule(5), schedule(8)])
    set_cap(ann, 1)
    for id in both { _ = need_flutes(id) }
    _ = record(ann, both[each(0, 1)], "decline")
    expect move_to(both[0], 8).status() == 200
  })
}

test "a move is refused if it would pass a cap, by the week of its own offset" {
  with_server(() => {
    (ann, concert) = (hire_flutes(["Ann"])[0], schedule(7))
    set_cap(ann, 1)
    _ = (need_flutes(concert), need_flutes(schedule(10)))

    refused = move_to(concert, 9)
    expect conflict_in(refused) == "at_weekly_cap"
      and refused.text_at("message").contains("seat 1 ")
    expect conflict_in(move_to(concert, 10)) == "busy"

    // This is the moment that it already has, but on a Monday.
    on_tour = `{"starts":"2027-03-08T04:00:00+09:00"}`
    expect conflict_in(edit_service(concert, on_tour)) == "at_weekly_cap"
    set_cap(ann, 2)
    expect edit_service(concert, on_tour).status() == 200
    expect ann.client.get("/players/{ann.id}/calls{on_day(8)}").int_at("calls.size") == 1
    expect seated(need_flutes(schedule(11))).is_empty()
  })
}

test "a lowered cap doesn't stop a move within the week, and a lost instrument stops none" {
  with_server(() => {
    (ann, concert) = (hire_flutes(["Ann"])[0], schedule(5))
    _ = (need_flutes(concert), need_flutes(schedule(6)))
    _ = manager().patch("/players/{ann.id}", `{"weekly_cap":1,"instruments":["oboe"]}`)
    expect move_to(concert, 7).status() == 200 and move_to(concert, 8).status() == 200
    expect seated(roster_of(concert)) == ["Ann"]
    expect conflict_in(move_to(concert, 7)) == "at_weekly_cap"
  })
}

test "a programme's services can't be made to overlap, even with no seats or once one has begun" {
  with_server(() => {
    week = programme_on([1, 2, 3])
    expect conflict_in(move_to(week.services[2], 2, hour: 21)) == "overlap"

    _ = (hire_flutes(["Ann"]), week.need_flutes())
    move_clock(11h)
    expect conflict_in(move_to(week.services[2], 1, hour: 21)) == "overlap"
    expect move_to(week.services[2], 1, hour: 22).status() == 200
    expect week.rotate().status() == 200
  })
}

// ## Crashes, and requests that arrive together

// This runs many times, with a crash, a power loss or a bad disk at each write in turn.
test "whatever fails, a service and its calls move together or not at all" {
  with_server(() => {
    (players, week) = (hire_flutes(["Ann", "Bea"]), programme_on())
    _ = (week.need_flutes(), answer(players[0], week.services[0], "decline"))
    retrying = manager().with_header("idempotency-key", "once")
    reply = simulate(() => move_to(week.services[0], 15, by: retrying))

    shown = manager().get("/services/{week.services[0]}")
    is_moved = shown.text_at("starts") == "2027-03-15T19:00:00Z"
    expect is_moved or reply.end is not :status(200)
    expect service_ids(manager().get(week.path)).find(week.services[0])
      == if is_moved { 2 } else { 0 }

    day = on_day(if is_moved { 15 } else { 8 })
    expect manager().get("/services{day}").json_at("services.0") == shown.body
    for who in players {
      expect who.client.get("/players/{who.id}/calls{day}").json_at("calls.0.service") == shown.body
    }

    expect move_to(week.services[0], 15, by: retrying).status() == 200
  })
}

test "of two moves and a rotation at once that all want one evening, a player gets just one" {
  with_server(() => {
    (ann, services) = (hire_flutes(["Ann"])[0], [5, 6, 7].map(day => schedule(day)))
    for id in services[..2] { _ = need_flutes(id) }
    replies = simulate(only: [], () => tasks.map_index(3, i => {
      if i < 2 { move_to(services[i], 7) } else { need_flutes(services[2]) }
    }))

    moves = replies[..2].map(each => each.status()).sorted()
    expect moves == if seated(replies[2]).is_empty() { [200, 409] } else { [409, 409] }
    expect ann.client.get("/players/{ann.id}/calls{on_day(7)}").int_at("calls.size") == 1
  })
}

test "edits of different fields at once are all kept" {
  with_server(() => {
    concert = schedule(5)
    edits = [
      `{"venue":"Annex"}`,
      `{"starts":"2027-03-05T18:00:00Z"}`,
      `{"ends":"2027-03-05T23:00:00Z"}`,
    ]
    _ = simulate(only: [], () => tasks.map_index(3, i => edit_service(concert, edits[i])))
    shown = manager().get("/services/{concert}")
    expect ["venue", "starts", "ends"].map(field => shown.text_at(field)).join(" ")
      == "Annex 2027-03-05T18:00:00Z 2027-03-05T23:00:00Z"
  })
}
