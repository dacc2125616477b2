import json
import tasks
import server/scenarios { move_clock }
import ../scenes {
  answer, hire_doublers, hire_flutes, hire_substitute, manager, need_flutes, Person, phone, record,
  roster_of, schedule, seated, set_rate, with_server,
}

with scenarios

test "a member sees their call and accepts it" {
  with_server(() => {
    ann = hire_flutes(["Ann"])[0]
    concert = schedule(5)
    _ = need_flutes(concert)
    listed = ann.client.get("/players/{ann.id}/calls")
    expect listed.text_at("calls.0.service.id") == concert
      and listed.text_at("calls.0.status") == "called"
    expect ann.client.get("/players/{ann.id}/calls?from=2027-03-06").int_at("calls.size") == 0

    expect answer(ann, concert, "accept") == 204
    expect roster_of(concert).text_at("sections.0.chairs.0.status") == "accepted"
  })
}

test "declining passes the seat on, and uses up the turn" {
  with_server(() => {
    flutes = hire_flutes(["Ann", "Bo", "Cy"])
    concert = schedule(5)
    _ = need_flutes(concert)
    for _ in 0..2 { expect answer(flutes[0], concert, "decline") == 204 }
    expect seated(roster_of(concert)) == ["Bo"]
    expect answer(flutes[0], concert, "accept") == 409

    expect [8, 9].flat_map(day => seated(need_flutes(schedule(day)))) == ["Cy", "Ann"]
  })
}

test "someone who declined isn't called again for that service, but is free for another" {
  with_server(() => {
    ann = hire_flutes(["Ann"])[0]
    concert = schedule(5)
    _ = need_flutes(concert)
    _ = answer(ann, concert, "decline")
    expect manager().post("/services/{concert}/rotation", "").int_at("empty_seats.size") == 1
    expect seated(need_flutes(schedule(5))) == ["Ann"]
  })
}

test "a decline offers just that seat, to whoever fits it by then" {
  with_server(() => {
    cy = hire_flutes(["Ann", "Bo", "Cy"])[2]
    (first, clashing) = (schedule(5), schedule(5))
    expect seated(need_flutes(first, 2)) == ["Ann", "Bo"]
    expect seated(need_flutes(clashing, 2)) == ["Cy"]

    expect manager().delete("/services/{first}").status() == 204
    expect answer(cy, clashing, "decline") == 204
    expect seated(roster_of(clashing)) == ["Ann"]
    expect roster_of(clashing).int_at("empty_seats.0.seat") == 2
  })
}

test "a member can't see or answer someone else's call" {
  with_server(() => {
    [ann, bo] = hire_flutes(["Ann", "Bo"]) else panic("two were hired")
    concert = schedule(5)
    _ = need_flutes(concert)
    expect bo.client.get("/players/{ann.id}/calls").status() == 404
    expect bo.client.post("/services/{concert}/calls/{ann.id}/decline", "").status() == 404
    expect answer(bo, concert, "accept") == 404
  })
}

test "once a service begins only a manager records an answer, and nobody else is called" {
  with_server(() => {
    ann = hire_flutes(["Ann", "Bo"])[0]
    concert = schedule(1, hour: 10)
    _ = need_flutes(concert)
    move_clock(1h)
    expect answer(ann, concert, "accept") == 409 and answer(ann, concert, "decline") == 409

    expect manager().post("/services/{concert}/calls/{ann.id}/decline", "").status() == 204
    expect roster_of(concert).int_at("empty_seats.size") == 1
  })
}

test "two members who decline at once aren't replaced by the same person" {
  with_server(() => {
    flutes = hire_flutes(["Ann", "Bo", "Cy"])
    concert = schedule(5)
    _ = need_flutes(concert, 2)
    statuses =
      simulate(only: [], () => tasks.map_index(2, i => answer(flutes[i], concert, "decline")))
    expect statuses == [204, 204] and seated(roster_of(concert)) == ["Cy"]
  })
}

fn set_instruments(person: Person, instruments: [Str]) {
  body = json.object().put("instruments", instruments).finish()
  expect manager().patch("/players/{person.id}", body).status() == 200
}

// The person has the only call for the service. They and a manager have to be shown the same.
fn lacks_of(person: Person, service_id: Str) -> Text {
  shown = roster_of(service_id).json_at("sections.0.chairs.0.lacks")
  for client in [manager(), person.client] {
    expect client.get("/services/{service_id}/roster").json_at("sections.0.chairs.0.lacks") == shown
    expect client.get("/players/{person.id}/calls").json_at("calls.0.lacks") == shown
  }

  shown
}

test "a chair and a call show the instruments that their player no longer plays" {
  with_server(() => {
    ann = hire_doublers(["Ann"])[0]
    concert = schedule(5)
    _ = need_flutes(concert, doubles: ["piccolo"])
    expect lacks_of(ann, concert) == "[]"

    set_instruments(ann, ["flute"])
    expect lacks_of(ann, concert) == `["piccolo"]`
    set_instruments(ann, ["oboe"])
    expect lacks_of(ann, concert) == `["flute","piccolo"]`
    expect answer(ann, concert, "accept") == 204 and seated(roster_of(concert)) == ["Ann"]

    set_instruments(ann, ["flute", "piccolo"])
    expect lacks_of(ann, concert) == "[]"
  })
}

test "what's lacked is in the seat's order, even for a past or declined call, and costs no fee" {
  with_server(() => {
    sam = hire_substitute("Sam", instruments: ["alto flute", "flute", "piccolo"])
    for instrument in ["piccolo", "alto flute"] { set_rate(instrument, "30") }
    concert = schedule(1, hour: 10)
    _ = (need_flutes(concert, doubles: ["piccolo", "alto flute", "piccolo"]), phone(sam, concert))
    move_clock(24h)

    set_instruments(sam, ["oboe"])
    all_three = `["flute","piccolo","alto flute"]`
    expect lacks_of(sam, concert) == all_three
    expect manager().get("/fees").json_at("total") == "30.00"

    _ = record(sam, concert, "decline")
    expect manager().get("/players/{sam.id}/calls").json_at("calls.0.lacks") == all_three
  })
}
