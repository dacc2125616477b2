import json
import server/scenarios { move_clock }
import ../scenes {
  answer, flute_and_piccolo, flute_needs, hire, hire_doublers, hire_substitute, manager, naming,
  need_flutes, Person, phone, player_json, programme_on, record, schedule, seated, service_json,
  set_rate, with_server,
}

with scenarios

test "a rate is an exact amount that isn't negative" {
  with_server(() => {
    set_rate("cor anglais", "42.5")
    expect manager().post("/rates", `{"instrument":"piccolo","rate":-1}`).status() == 400
    expect manager().post("/rates", `{"instrument":"piccolo","rate":1.005}`).status() == 400
    expect manager().get("/rates").body == `{"rates":{"cor anglais":42.50}}`
  })
}

const all_flutes: [Str] = ["flute", "piccolo", "alto flute"]

fn total_for(person: Person, query: Str = "") -> Text {
  person.client.get("/players/{person.id}/fees{query}").json_at("total")
}

fn line_for(person: Person, name: Str, services: Int, total: Str) -> Text {
  "\{\"player\":\"{person.id}\",\"name\":\"{name}\",\"services\":{services},\"total\":{total}}"
}

test "doubling is paid once per service, however many instruments or acceptances there are" {
  with_server(() => {
    ann = hire(player_json("Ann", 1, instruments: all_flutes))
    set_rate("piccolo", "35.50")
    set_rate("alto flute", "40")
    (two_doubles, one_double, plain) = (schedule(2), schedule(3), schedule(4))
    _ = need_flutes(two_doubles, doubles: ["piccolo", "alto flute"])
    _ = need_flutes(one_double, doubles: ["piccolo"])
    _ = need_flutes(plain)
    for id in [two_doubles, two_doubles, one_double, plain] {
      expect answer(ann, id, "accept") == 204
    }

    set_rate("piccolo", "99")
    expect total_for(ann) == "0.00"
    move_clock(24h * 7)
    expect total_for(ann) == "75.50"
    expect total_for(ann, "?to=2027-03-02") == "40.00"
      and total_for(ann, "?from=2027-03-03") == "35.50"
    expect manager().get("/fees").int_at("players.0.services") == 2
  })
}

test "the fee goes to whoever took the seat, and not to those who declined or never answered" {
  with_server(() => {
    ann = hire(player_json("Ann", 1, instruments: all_flutes))
    sam = hire_substitute("Sam", instruments: all_flutes)
    set_rate("piccolo", "30")
    (dropped, unanswered) = (schedule(2), schedule(3))
    for id in [dropped, unanswered] { _ = need_flutes(id, doubles: ["piccolo"]) }
    _ = (answer(ann, dropped, "accept"), answer(ann, dropped, "decline"), phone(sam, dropped))

    move_clock(24h * 7)
    expect total_for(ann) == "0.00" and total_for(sam) == "30.00"
    expect sam.client.get("/players/{ann.id}/fees").status() == 404

    payroll = manager().get("/fees")
    expect payroll.int_at("players.size") == 1 and payroll.json_at("total") == "30.00"
    expect sam.client.get("/fees").status() == 403
  })
}

test "a substitute who's booked after the start is paid the seat's fee, and not the new rate" {
  with_server(() => {
    (sam, tonight) = (hire_substitute("Sam", instruments: flute_and_piccolo), schedule(1, hour: 10))
    set_rate("piccolo", "35.50")
    _ = need_flutes(tonight, doubles: ["piccolo"])
    move_clock(1h)
    set_rate("piccolo", "50")
    expect phone(sam, tonight).status() == 200

    expect manager().get("/fees").json_at("players") == "[{line_for(sam, "Sam", 1, "35.50")}]"
    expect total_for(sam) == "35.50"
  })
}

test "the payroll lists each player who's owed a fee for those dates, by name, and adds them up" {
  with_server(() => {
    zoe = hire(player_json("Zoe", 1, instruments: all_flutes))
    bo = hire(player_json("Bo", 2, instruments: all_flutes))
    _ = hire(player_json("Cy", 3))
    set_rate("piccolo", "30")
    set_rate("alto flute", "12.25")
    (evening, morning, next_day) = (schedule(2), schedule(2, hour: 9), schedule(3))
    _ = need_flutes(evening, 2, doubles: ["piccolo"])
    for id in [morning, next_day] { _ = need_flutes(id, 2, doubles: ["alto flute"]) }
    for (person, id) in [(zoe, evening), (zoe, morning), (zoe, next_day), (bo, evening)] {
      expect answer(person, id, "accept") == 204
    }

    move_clock(24h * 7)
    payroll = manager().get("/fees?to=2027-03-02")
    lines = List.filled_by(payroll.int_at("players.size"), i => {
      line = "players.{i}"
      (
        payroll.text_at("{line}.name"),
        payroll.int_at("{line}.services"),
        payroll.json_at("{line}.total"),
      )
    })

    expect lines == [("Bo", 1, "30.00"), ("Zoe", 2, "42.25")]
    expect payroll.json_at("total") == "72.25"

    hers = zoe.client.get("/players/{zoe.id}/fees")
    expect [0, 1, 2].map(i => hers.text_at("fees.{i}.service")) == [morning, evening, next_day]
  })
}

test "a doubler who never answered is listed apart, until a manager records their acceptance" {
  with_server(() => {
    [ann, bea] = hire_doublers(["Ann", "Bea"]) else panic("two were hired")
    tonight = schedule(1, hour: 10)
    _ = (need_flutes(tonight, 2, doubles: ["piccolo"]), answer(ann, tonight, "accept"))
    expect manager().get("/fees").json_at("unanswered") == "[]"

    move_clock(1h)
    payroll = manager().get("/fees")
    expect payroll.json_at("players") == "[{line_for(ann, "Ann", 1, "35.50")}]"
    expect payroll.json_at("unanswered") == "[{line_for(bea, "Bea", 1, "35.50")}]"
    expect payroll.json_at("total") == "35.50" and total_for(bea) == "0.00"
    expect manager().get("/fees?from=2035-03-05&to=2035-03-05").json_at("unanswered") == "[]"

    _ = record(bea, tonight, "accept")
    settled = manager().get("/fees")
    expect settled.json_at("total") == "71.00" and settled.json_at("unanswered") == "[]"
  })
}

test "unanswered calls are added up by name, without those that are plain, declined or to come" {
  with_server(() => {
    [zoe, emile] = hire_doublers(["Zoe", "Émile"]) else panic("two were hired")
    days = [2, 3, 4, 20].map(day => schedule(day))
    for id in days { _ = need_flutes(id, 2, doubles: ["piccolo"]) }
    _ = need_flutes(schedule(5), 2)
    _ = (answer(emile, days[0], "accept"), answer(emile, days[1], "decline"))

    move_clock(24h * 7)
    payroll = manager().get("/fees")
    expect payroll.json_at("unanswered")
      == "[{line_for(emile, "Émile", 1, "35.50")},{line_for(zoe, "Zoe", 3, "106.50")}]"
    expect payroll.json_at("players") == "[{line_for(emile, "Émile", 1, "35.50")}]"
  })
}

// The rule in rules.stet can't tell which of a manager's requests made a decline, so this sends
// every other kind of write.
test "nothing takes away an earned fee but a decline that a manager records" {
  with_server(() => {
    ann = hire_doublers(["Ann"])[0]
    week = programme_on([2, 9, 10])
    _ = (week.need_flutes(4, doubles: ["piccolo"]), week.answer(ann, "accept"))
    (bea, sam) = (hire_doublers(["Bea"])[0], hire_substitute("Sam", instruments: all_flutes))
    move_clock(48h)

    (played, later) = ("/services/{week.services[0]}", "/services/{week.services[1]}")
    writes: List<(Text, Text, Text, Int)> = [
      ("POST", "/players/{ann.id}/token", "", 201),
      ("DELETE", "/players/{ann.id}/token", "", 204),
      ("POST", "/players", player_json("Cy", 3), 201),
      ("POST", "/rates", `{"instrument":"piccolo","rate":0}`, 200),
      ("POST", "/services", service_json("2027-03-20T19:00:00Z", "2027-03-20T22:00:00Z"), 201),
      (
        "POST",
        "/programmes",
        json.object().put("title", "Gala").put("services", [schedule(21), schedule(22)]).finish(),
        201,
      ),
      ("POST", "{played}/calls/{ann.id}/accept", "", 204),
      ("PATCH", played, `{"title":"Gala"}`, 409),
      ("DELETE", played, "", 409),
      ("POST", "{played}/seats", flute_needs(), 409),
      ("DELETE", "{played}/seats/1", "", 409),
      ("POST", "{played}/rotation", "", 409),
      ("POST", "{played}/seats/2/reinstate", naming(ann), 409),
      ("POST", "{played}/seats/2/reinstate", naming(bea), 200),
      ("POST", "{played}/seats/3/substitute", naming(sam), 200),
      ("POST", "{week.path}/seats/3/substitute", naming(sam), 200),
      ("POST", "{week.path}/rotation", "", 200),
      ("POST", "{week.path}/seats", flute_needs(), 200),
      ("POST", "{week.path}/calls/{ann.id}/accept", "", 204),
      ("POST", "{week.path}/calls/{ann.id}/decline", "", 204),
      ("DELETE", "{week.path}/seats/1", "", 200),
      ("PATCH", later, `{"title":"Gala"}`, 200),
      ("DELETE", later, "", 204),
      ("PATCH", "/players/{ann.id}", `{"role":"substitute"}`, 200),
      ("POST", "{played}/seats/4/substitute", naming(ann), 409),
      (
        "PATCH",
        "/players/{ann.id}",
        `{"section":"oboes","instruments":["oboe"],"weekly_cap":0}`,
        200,
      ),
    ]

    expect answer(ann, week.services[0], "decline") == 409
    for (method, path, body, status) in writes {
      expect manager().call(method, path, body).status() == status
      expect manager().get("/players/{ann.id}/fees").json_at("total") == "35.50"
    }

    _ = record(ann, week.services[0], "decline")
    expect manager().get("/players/{ann.id}/fees").json_at("total") == "0.00"
  })
}

test "services, calls and fees are in order of time, whatever offsets they were written in" {
  with_server(() => {
    ann = hire(player_json("Ann", 1, instruments: all_flutes))
    set_rate("piccolo", "30")

    // The rehearsal is at 16:30 on the concert's own Friday, by the hall's clock.
    ids = [
      service_json("2027-03-06T00:30:00Z", "2027-03-06T02:00:00Z", "rehearsal"),
      service_json("2027-03-05T19:30:00-08:00", "2027-03-05T22:00:00-08:00", "concert"),
    ].map(body => manager().post("/services", body).text_at("id"))
    for id in ids {
      _ = (need_flutes(id, doubles: ["piccolo"]), answer(ann, id, "accept"))
    }

    move_clock(24h * 7)
    [services, calls, fees] = [
      "/services",
      "/players/{ann.id}/calls",
      "/players/{ann.id}/fees",
    ].map(path => ann.client.get(path)) else panic("three were asked for")
    expect [0, 1].map(i => fees.text_at("fees.{i}.service")) == ids
    expect [0, 1].map(i => calls.text_at("calls.{i}.service.id")) == ids
    expect [0, 1].map(i => services.text_at("services.{i}.id")) == ids
  })
}

test "names are in alphabetical order, whatever their capitals and accents" {
  names: List<Text> = ["Adams", "de Vries", "Émile", "Øye", "Zimmer"]
  with_server(() => {
    equals = names.map(name => hire(player_json(name, 1, instruments: all_flutes)))
    set_rate("piccolo", "30")
    concert = schedule(2)
    expect seated(need_flutes(concert, 5, doubles: ["piccolo"])) == names
    for person in equals { _ = answer(person, concert, "accept") }

    move_clock(24h * 7)
    payroll = manager().get("/fees")
    expect List.filled_by(5, i => payroll.text_at("players.{i}.name")) == names

    _ = hire(player_json("Eva", 1, section: "électronique"))
    expect manager().get("/players").text_at("players.0.name") == "Eva"
  })
}
