// Tests of accepting and declining a programme as a whole.
import server/scenarios { kill, move_clock, start }
import ../scenes {
  answer, conflict_in, hire_section, hire_substitute, manager, programme_on, reinstate, rosters_in,
  set_cap, statuses_of, with_server,
}

with scenarios

test "the same players are called to a whole programme, and each accepts it at once" {
  with_server(() => {
    ([ann, bea, _, _], week, next_week) =
      (hire_section<4>(), programme_on(), programme_on([15, 16, 17]))
    called = week.need_flutes(2)
    expect rosters_in(called) == ["Ann Bea", "Ann Bea", "Ann Bea"]
    for i in 0..3 {
      for at in 0..2 {
        chair = "services.{i}.roster.sections.0.chairs.{at}"
        expect called.int_at("{chair}.chair") == at + 1 and called.int_at("{chair}.seat") == at + 1
      }
    }

    expect week.answer(ann, "accept").status() == 204
    for word in ["accept", "decline"] {
      expect week.answer(bea, word, by: ann.client).status() == 404
    }

    expect statuses_of(ann) == ["accepted", "accepted", "accepted"]
    expect statuses_of(bea) == ["called", "called", "called"]
    expect rosters_in(next_week.need_flutes(3)) == ["Ann Cy Di", "Ann Cy Di", "Ann Cy Di"]

    before = [week, next_week].map(each => manager().get(each.path).body)
    kill()
    start([])
    expect [week, next_week].map(each => manager().get(each.path).body) == before
  })
}

test "someone can miss one rehearsal, and a later decline offers just the rest" {
  with_server(() => {
    ([ann, _, _, di], week) = (hire_section<4>(), programme_on())
    _ = week.need_flutes()
    expect answer(ann, week.services[1], "decline") == 204
    expect week.rosters() == ["Ann", "Bea", "Ann"]

    expect week.answer(ann, "accept").status() == 204
    expect statuses_of(ann) == ["accepted", "declined", "accepted"]
    for _ in 0..2 {
      expect week.answer(ann, "decline").status() == 204 and week.rosters() == ["Cy", "Bea", "Cy"]
    }

    expect conflict_in(week.answer(ann, "accept")) == "declined"
    for word in ["accept", "decline"] { expect week.answer(di, word).status() == 404 }
  })
}

test "a decline offers only what was given up, though the seat's gap is larger" {
  with_server(() => {
    ([ann, bea, cy, di], week) = (hire_section<4>(), programme_on())
    for person in [bea, cy, di] { set_cap(person, 0) }
    _ = (week.need_flutes(), answer(ann, week.services[1], "decline"))

    set_cap(bea, 8)
    expect week.answer(ann, "decline", by: manager()).status() == 204
    expect week.rosters() == ["Bea", "-", "Bea"]
  })
}

test "two seats that are given up together go to different members" {
  with_server(() => {
    ([ann, bea, cy, di], week) = (hire_section<4>(), programme_on([8, 9]))
    for person in [bea, cy, di] { set_cap(person, 0) }
    _ = (week.need_flutes(2), answer(ann, week.services[1], "decline"))
    expect reinstate(ann, week.services[1], 2).status() == 200

    for person in [bea, cy, di] { set_cap(person, 8) }
    _ = week.answer(ann, "decline")
    expect week.rosters() == ["Bea -", "Cy -"]
  })
}

test "an answer leaves alone the services that have begun" {
  with_server(() => {
    ([ann, bea, _, di], week) = (hire_section<4>(), programme_on([1, 2]))
    _ = week.need_flutes(2)
    move_clock(10h)
    _ = (week.answer(ann, "accept"), week.answer(bea, "decline", by: manager()))
    expect statuses_of(ann) == ["called", "accepted"] and statuses_of(bea) == ["called", "declined"]

    move_clock(24h)
    for word in ["accept", "decline"] {
      for reply in [
        week.answer(ann, word),
        week.answer(ann, word, by: manager()),
        week.answer(di, word),
      ] {
        expect conflict_in(reply) == "begun"
      }
    }
  })
}

test "a substitute's answer is refused in the same words, whether or not there's such a programme" {
  with_server(() => {
    (sam, week) = (hire_substitute("Sam"), programme_on())
    for word in ["accept", "decline"] {
      refused = week.answer(sam, word)
      expect refused.status() == 403
      expect refused.body == sam.client.post("/programmes/unknown/calls/{sam.id}/{word}", "").body
    }
  })
}
