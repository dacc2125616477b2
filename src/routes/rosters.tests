import server/scenarios { move_clock }
import ../scenes { need_flutes, schedule, set_rate, with_server }

with scenarios

test "a seat's doubling fee is fixed when the seat is entered" {
  with_server(() => {
    concert = schedule(5)
    expect need_flutes(concert, doubles: ["piccolo"]).text_at("error") == "no_rate"

    set_rate("piccolo", "35.50")
    _ = need_flutes(concert, doubles: ["piccolo"])
    set_rate("piccolo", "40")
    seats = need_flutes(concert, doubles: ["piccolo"])
    expect seats.json_at("seats.0.1.doubling_fee") == "35.50"
    expect seats.json_at("seats.1.1.doubling_fee") == "40.00"
  })
}

test "needs that make no sense are refused" {
  with_server(() => {
    concert = schedule(5)
    set_rate("flute", "10")
    expect need_flutes(concert, doubles: ["flute"]).status() == 400
    expect need_flutes(concert, 0).status() == 400
    expect need_flutes("nothing").status() == 404
    expect need_flutes(concert, 300).status() == 200
    expect need_flutes(concert).text_at("error") == "too_many_seats"

    move_clock(24h * 5)
    expect need_flutes(concert).text_at("error") == "begun"
  })
}
