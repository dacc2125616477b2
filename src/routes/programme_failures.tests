// Tests of programmes under crashes, and under requests that arrive together.
import tasks
import server/scenarios { Reply }
import ../scenes {
  flute_needs, hire_flutes, hire_substitute, make_programme, manager, programme_on, schedule,
  statuses_of, with_server,
}

with scenarios

// These three run many times, with a crash, a power loss or a bad disk at each write in turn.
test "whatever fails, a member is called to all of a programme or none of it" {
  with_server(() => {
    (ann, week) = (hire_flutes(["Ann", "Bea"])[0], programme_on())
    retrying = manager().with_header("idempotency-key", "once")
    reply = simulate(() => retrying.post("{week.path}/seats", flute_needs()))
    expect statuses_of(ann).size == 3
      or (statuses_of(ann).is_empty() and reply.end is not :status(200))

    expect retrying.post("{week.path}/seats", flute_needs()).status() == 200
    expect week.rosters() == ["Ann", "Ann", "Ann"]
  })
}

test "whatever fails, a programme passes from one member to the next as a whole" {
  with_server(() => {
    (ann, week) = (hire_flutes(["Ann", "Bea"])[0], programme_on())
    _ = week.need_flutes()
    reply = simulate(() => week.answer(ann, "decline"))
    expect week.rosters() == ["Bea", "Bea", "Bea"]
      or (week.rosters() == ["Ann", "Ann", "Ann"] and reply.end is not :status(204))
  })
}

test "whatever fails, a substitute is booked for all of a gap or none of it" {
  with_server(() => {
    (sam, week) = (hire_substitute("Sam"), programme_on())
    _ = week.need_flutes()
    reply = simulate(() => week.phone(sam))
    expect week.rosters() == ["Sam", "Sam", "Sam"]
      or (week.rosters() == ["-", "-", "-"] and reply.end is not :status(200))
  })
}

test "of two programmes made at once with a service in common, only one is" {
  with_server(() => {
    days = [8, 9, 10].map(day => schedule(day))
    replies = simulate(only: [], () => tasks.map_index(2, i => make_programme(days[i..i + 2])))
    expect replies.map(each => each.status()).sorted() == [201, 409]
    expect days.count(id => manager().get("/services/{id}").contains("programme")) == 2
  })
}

test "of two programmes that are filled at once and clash on one day, a player gets just one" {
  with_server(() => {
    (_, sam) = (hire_flutes(["Ann"]), hire_substitute("Sam"))
    both = [programme_on([8, 9]), programme_on([9, 10])]
    _ = simulate(only: [], () => tasks.map_index(2, i => both[i].need_flutes(2)))
    expect both.map(each => each.rosters()).sorted() == [["- -", "- -"], ["Ann -", "Ann -"]]

    statuses = simulate(only: [], () => tasks.map_index(2, i => both[i].phone(sam, 2).status()))
    expect statuses.sorted() == [200, 409] and statuses_of(sam).size == 2
  })
}
