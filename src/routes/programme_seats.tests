// Tests of a programme's seats, and of its rotation.
import server/scenarios { move_clock }
import ../scenes {
  conflict_in, hire_flutes, hire_section, manager, need_flutes, programme_on, record, rosters_in,
  schedule, seated, set_cap, statuses_of, with_server,
}

with scenarios

test "someone who can't take the whole gap gets none of it" {
  with_server(() => {
    ([ann, bea, _, _], week) = (hire_section<4>(), programme_on())
    set_cap(ann, 0)
    expect seated(need_flutes(schedule(9, hour: 20))) == ["Bea"]

    set_cap(ann, 2)
    expect rosters_in(week.need_flutes(3)) == ["Cy Di -", "Cy Di -", "Cy Di -"]
    expect statuses_of(ann).is_empty() and statuses_of(bea).size == 1

    set_cap(ann, 3)
    expect rosters_in(week.rotate()) == ["Ann Cy Di", "Ann Cy Di", "Ann Cy Di"]
  })
}

test "a gap counts toward the cap of each week that it's in, and whoever is skipped keeps their place" {
  (cap, called, next) = each((2, "Ann", "Bea"), (1, "Bea", "Ann"))
  with_server(() => {
    set_cap(hire_section<4>()[0], cap)
    expect rosters_in(programme_on([13, 14, 15]).need_flutes()) == [called, called, called]
    expect seated(need_flutes(schedule(12))) == [next]
  })
}

test "a canceled service leaves the other calls, and a removed seat gives the turn back" {
  with_server(() => {
    (ann, week) = (hire_section<4>()[0], programme_on())
    _ = (week.need_flutes(), manager().delete("/services/{week.services[0]}"))
    expect week.rosters() == ["Ann", "Ann"] and statuses_of(ann).size == 2
    expect seated(need_flutes(schedule(12))) == ["Bea"]

    expect rosters_in(manager().delete("{week.path}/seats/1")) == ["", ""]
    expect statuses_of(ann).is_empty() and seated(need_flutes(schedule(13))) == ["Ann"]
    expect manager().delete("{week.path}/seats/1").status() == 404

    for id in week.services[1..] { _ = manager().delete("/services/{id}") }
    expect manager().get(week.path).status() == 404 and week.rotate().status() == 404
  })
}

test "a seat with doubles is offered first" {
  with_server(() => {
    ([ann, bea, cy, di], week) = (hire_section<4>(), programme_on([8, 9]))
    for person in [ann, bea, cy, di] { set_cap(person, 0) }
    _ = (week.need_flutes(), week.need_flutes(doubles: ["piccolo"]))

    set_cap(ann, 8)
    expect week.rotate().int_at("services.1.roster.empty_seats.0.seat") == 1
  })
}

test "a declined call at one service keeps a member out of any gap that has it" {
  with_server(() => {
    (ann, week) = (hire_flutes(["Ann"])[0], programme_on())
    _ = (week.need_flutes(), record(ann, week.services[1], "decline"))
    _ = manager().delete("{week.path}/seats/1")
    expect statuses_of(ann) == ["declined"] and rosters_in(week.need_flutes()) == ["-", "-", "-"]

    // A service's own rotation splits the gap.
    _ = manager().post("/services/{week.services[0]}/rotation", "")
    expect week.rosters() == ["Ann", "-", "-"]
  })
}

test "seats are added and removed only at the services that haven't begun" {
  with_server(() => {
    (_, week) = (hire_section<4>(), programme_on([1, 2, 3]))
    _ = week.need_flutes()
    move_clock(10h)
    expect rosters_in(week.need_flutes()) == ["Ann", "Ann Bea", "Ann Bea"]
    expect rosters_in(manager().delete("{week.path}/seats/1")) == ["Ann", "Bea", "Bea"]

    move_clock(48h)
    for reply in [week.need_flutes(), manager().delete("{week.path}/seats/2"), week.rotate()] {
      expect conflict_in(reply) == "begun"
    }
  })
}

test "a seat has one number throughout, even if the clock has been set back" {
  with_server(() => {
    week = programme_on([1, 2])
    move_clock(10h)
    _ = week.need_flutes()
    move_clock(-2h)
    added = week.need_flutes()
    expect rosters_in(added) == ["-", "- -"]
    expect added.int_at("services.0.roster.empty_seats.0.seat") == 2
  })
}

test "needs are refused as they are for one service, and then no seat is added" {
  with_server(() => {
    week = programme_on([8, 9])
    expect conflict_in(week.need_flutes(doubles: ["piccolo"])) == "no_rate"
    expect week.need_flutes(doubles: ["flute"]).status() == 400 and week.rosters() == ["", ""]
    expect week.need_flutes(300).status() == 200
    expect conflict_in(week.need_flutes()) == "too_many_seats"
  })
}
