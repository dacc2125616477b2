import tasks
import server/scenarios { move_clock }
import ../scenes {
  flute_and_piccolo, hire, hire_doublers, hire_flutes, manager, need_flutes, player_json, roster_of,
  schedule, seated, service_json, set_rate, with_server,
}

with scenarios

test "a seat's doubling fee is fixed when the seat is entered" {
  with_server(() => {
    concert = schedule(5)
    expect need_flutes(concert, doubles: ["piccolo"]).text_at("error") == "no_rate"

    set_rate("piccolo", "35.50")
    _ = need_flutes(concert, doubles: ["piccolo"])
    set_rate("piccolo", "40")
    seats = need_flutes(concert, doubles: ["piccolo"])
    expect seats.json_at("empty_seats.0.doubling_fee") == "35.50"
    expect seats.json_at("empty_seats.1.doubling_fee") == "40.00"
  })
}

test "needs that make no sense are refused" {
  with_server(() => {
    concert = schedule(5)
    set_rate("flute", "10")
    expect need_flutes(concert, doubles: ["flute"]).status() == 400
    expect need_flutes(concert, 0).status() == 400
    expect need_flutes("nothing").status() == 404
    expect need_flutes(concert, 300).status() == 200
    expect need_flutes(concert).text_at("error") == "too_many_seats"

    move_clock(24h * 5)
    expect need_flutes(concert).text_at("error") == "begun"
  })
}

test "work rotates through a section, and those chosen sit by rank" {
  with_server(() => {
    _ = hire_flutes(["Cy", "Bo", "Ann"])
    rosters = [2, 3, 4, 5].map(day => seated(need_flutes(schedule(day), 2)).join(" "))
    expect rosters == ["Cy Bo", "Cy Ann", "Bo Ann", "Cy Bo"]
  })
}

// Each of the first section's chairs, from the front, with its player and their seat.
fn chairs_at(service_id: Str) -> List<(Int, Text, Int)> {
  roster = roster_of(service_id)
  names = seated(roster)
  List.filled_by(names.size, i => {
    chair = "sections.0.chairs.{i}"
    (roster.int_at("{chair}.chair"), names[i], roster.int_at("{chair}.seat"))
  })
}

test "a change of rank moves the chairs and not the seats, even once the service has begun" {
  with_server(() => {
    (ann, tonight) = (hire_doublers(["Ann", "Bea"])[0], schedule(1, hour: 10))
    _ = need_flutes(tonight, 2)
    expect chairs_at(tonight) == [(1, "Ann", 1), (2, "Bea", 2)]

    move_clock(1h)
    expect manager().patch("/players/{ann.id}", `{"rank":3}`).status() == 200
    expect chairs_at(tonight) == [(1, "Bea", 2), (2, "Ann", 1)]
  })
}

test "a seat that nobody fits is reported empty, until the rotation can fill it" {
  with_server(() => {
    ann = hire(player_json("Ann", 1, weekly_cap: 1))
    expect seated(need_flutes(schedule(2))) == ["Ann"]

    sunday = schedule(7)
    expect need_flutes(sunday).int_at("empty_seats.size") == 1
    expect seated(need_flutes(schedule(8))) == ["Ann"]

    _ = manager().patch("/players/{ann.id}", `{"weekly_cap":2}`)
    filled = manager().post("/services/{sunday}/rotation", "")
    expect seated(filled) == ["Ann"] and filled.int_at("empty_seats.size") == 0
  })
}

test "a player who's freed by a cancellation is only called when the rotation is run again" {
  with_server(() => {
    _ = hire_flutes(["Ann"])
    (first, clashing) = (schedule(5), schedule(5))
    expect seated(need_flutes(first)) == ["Ann"] and seated(need_flutes(clashing)).is_empty()

    expect manager().delete("/services/{first}").status() == 204
    expect roster_of(clashing).int_at("empty_seats.size") == 1

    filled = manager().post("/services/{clashing}/rotation", "")
    expect seated(filled) == ["Ann"] and filled.int_at("empty_seats.size") == 0
  })
}

test "a service that runs into the next week still clashes" {
  with_server(() => {
    _ = hire_flutes(["Ann"])
    rosters = [
      ("2027-03-07T22:00:00Z", "2027-03-08T01:00:00Z"),
      ("2027-03-08T00:30:00Z", "2027-03-08T03:00:00Z"),
      ("2027-03-15T00:30:00Z", "2027-03-15T03:00:00Z"),
      ("2027-03-14T22:00:00Z", "2027-03-15T01:00:00Z"),
    ].map(
      ((starts, ends)) => need_flutes(
        manager().post("/services", service_json(starts, ends)).text_at("id")
      )
    )

    expect rosters.map(each => seated(each).size) == [1, 0, 1, 0]
  })
}

test "managers who fill services at the same time never book a player twice" {
  with_server(() => {
    _ = hire_flutes(["Ann", "Bo"])
    clashing = [schedule(5), schedule(5), schedule(5)]
    _ = simulate(only: [], () => tasks.map_index(3, i => need_flutes(clashing[i])))
    expect clashing.flat_map(id => seated(roster_of(id))).sorted() == ["Ann", "Bo"]
  })
}

test "removing a seat releases its player, and its number isn't used again" {
  with_server(() => {
    _ = hire_flutes(["Ann", "Bo", "Cy"])
    concert = schedule(5)
    _ = need_flutes(concert, 2)
    expect seated(manager().delete("/services/{concert}/seats/2")) == ["Ann"]

    again = need_flutes(concert)
    expect seated(again) == ["Ann", "Bo"] and again.int_at("sections.0.chairs.1.seat") == 3
    expect manager().delete("/services/{concert}/seats/2").status() == 404
  })
}

test "when players are short, the seat that's left for a substitute is the plain one" {
  with_server(() => {
    concert = schedule(5)
    set_rate("piccolo", "30")
    _ = (need_flutes(concert), need_flutes(concert, doubles: ["piccolo"]))
    _ = hire(player_json("Ann", 1, instruments: flute_and_piccolo))
    expect manager().post("/services/{concert}/rotation", "").int_at("empty_seats.0.seat") == 1
  })
}
