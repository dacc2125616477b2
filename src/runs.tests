// Tests of whom the rotation calls, on the stored rows and with no server.
import ./samples { concert_at, flautist, flute, flute_need, monday, piccolo_need }

// ## Room for a service

// Whether Ann is called for noon on Monday 1970-01-05, if she's booked at these times from its
// start.
fn is_called_at_noon(diary: [Duration], weekly_cap: player.WeeklyCap = 8) -> Bool {
  var state = State {}
  state.add_player("ann", flautist())
  for start in diary + [12h] {
    state.services.insert("{start}", concert_at(monday + start))
    state.seats.insert(("{start}", 1), flute)
  }

  for start in diary {
    state.rotate("{start}", Moment.epoch())
    expect state.is_taken("{start}", 1)
  }

  state.players.put("ann", flautist(weekly_cap: weekly_cap))
  state.rotate("{12h}", Moment.epoch())
  state.is_taken("{12h}", 1)
}

test "someone who is busy is skipped" {
  expect not is_called_at_noon([10h])
  expect is_called_at_noon([9h, 15h])
}

test "the cap counts only that week's services" {
  expect not is_called_at_noon([167h], weekly_cap: 1)
  expect is_called_at_noon([-1h, 168h], weekly_cap: 1)
  expect not is_called_at_noon([], weekly_cap: 0)
}

// ## Sharing out the doubling seats

test "members who all play the piccolo have equal shares of its seat at 120 services" {
  (members, plain_seats) = (each(1..=6), each(0..=4))
  var state = State {}
  state.set_rate("piccolo", 35.50)
  for rank in 1..=members {
    state.add_player("{rank}", flautist(rank, instruments: ["flute", "piccolo"]))
  }

  needs = List.filled(plain_seats, flute_need) + [piccolo_need]
  for day in 1..=120 {
    state.schedule("{day}", concert_at(24h * day), Moment.epoch())
    state.add_seats("{day}", needs, Moment.epoch())
    state.rotate("{day}", Moment.epoch())
  }

  doubling = state.calls.all().to_list().filter(((_, made)) => made.seat.is_doubling())
  for rank in 1..=members {
    expect doubling.count(((key, _)) => key.1 == "{rank}") == 120 / members
  }
}
