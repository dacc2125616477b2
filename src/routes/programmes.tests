import server/scenarios { move_clock }
import ../scenes {
  conflict_in, hire_flutes, hire_substitute, make_programme, manager, need_flutes, programme_on,
  schedule, service_ids, with_server,
}

with scenarios

test "a programme lists its services in order of time, and each of them shows its id" {
  with_server(() => {
    (ann, days) = (hire_flutes(["Ann"])[0], [8, 9, 10].map(day => schedule(day)))
    made = make_programme(days.reversed())
    expect made.status() == 201 and made.text_at("title") == "Brahms week"
    expect service_ids(made) == days and made.int_at("services.0.roster.sections.size") == 0

    id = made.text_at("id")
    expect ann.client.get("/programmes/{id}").body == made.body
    for i, day in days {
      expect made.text_at("services.{i}.programme") == id
      expect ann.client.get("/services/{day}").text_at("programme") == id
    }
  })
}

test "a programme takes 2 to 12 different services that exist" {
  with_server(() => {
    days = List.filled_by(13, i => schedule(8 + i))
    for ids in [days[..1], days[..], [days[0], days[1], days[0]], [days[0], "unknown"]] {
      refused = make_programme(ids)
      expect refused.status() == 400 and refused.text_at("field") == "services"
    }

    expect make_programme(days[..12]).status() == 201
  })
}

test "a programme is refused for the first reason that applies to any of its services" {
  with_server(() => {
    (begun, monday, seated) = (schedule(1, hour: 10), programme_on().services[0], schedule(11))
    _ = (need_flutes(seated), manager().delete("/services/{seated}/seats/1"))
    (early, late) = (schedule(12, hour: 17), schedule(12, hour: 19))
    move_clock(1h)

    expect make_programme([early, late, seated, monday, begun, "unknown"]).status() == 400
    expect conflict_in(make_programme([early, late, seated, monday, begun])) == "begun"
    expect conflict_in(make_programme([early, late, seated, monday])) == "in_programme"
    expect conflict_in(make_programme([early, late, seated])) == "has_seats"
    expect conflict_in(make_programme([early, schedule(13), late])) == "overlap"
    for id in [early, late] {
      expect not manager().get("/services/{id}").contains("programme")
    }

    back_to_back = [early, schedule(12, hour: 20)]
    expect make_programme(back_to_back, by: hire_flutes(["Ann"])[0].client).status() == 403
    expect make_programme(back_to_back).status() == 201
  })
}

test "a seat can't be added or removed at just one of a programme's services" {
  with_server(() => {
    monday = programme_on().services[0]
    expect conflict_in(need_flutes(monday)) == "in_programme"
    expect conflict_in(manager().delete("/services/{monday}/seats/1")) == "in_programme"
  })
}

test "a programme goes with its last service" {
  with_server(() => {
    week = programme_on()
    for at, id in week.services {
      expect service_ids(manager().get(week.path)) == week.services[at..]
      expect manager().delete("/services/{id}").status() == 204
    }

    expect manager().get(week.path).status() == 404
  })
}

test "to a substitute who has accepted none of it, a programme is like an unknown id" {
  with_server(() => {
    (sam, week) = (hire_substitute("Sam"), programme_on())
    hidden = sam.client.get(week.path)
    expect hidden.status() == 404 and hidden.body == sam.client.get("/programmes/unknown").body
  })
}
