// Tests that a fee follows its call through declines and new bookings.
import time
import ./samples { concert_at, flautist, flute_need, piccolo_need }

// One of three seats: a plain one, one that doubles piccolo, and one that doubles alto flute.
type SeatNumber = Int where 1 <= it <= 3
type Change = decline | book_in(SeatNumber)

test "however often someone is booked again, they're paid once, for the seat that they end up in" (
  role: player.Role,
  changes: List<Change>,
) {
  var state = State {}
  instruments: player.Instruments = ["flute", "piccolo", "alto flute"]
  state.add_player("ann", flautist(role: role, instruments: instruments, weekly_cap: 1))
  state.set_rate("piccolo", 35.50)
  state.set_rate("alto flute", 40)
  (before, after) = (Moment.epoch(), Moment.epoch() + 24h)
  state.schedule("gala", concert_at(9h), before)
  needs = [flute_need, piccolo_need, Need { ..flute_need, doubles: ["alto flute"] }]
  state.add_seats("gala", needs, before)

  manager = Viewer { id: "maria", standing: :manager }
  if role is :member {
    state.rotate("gala", before)
  } else {
    state.book_substitute("gala", 3, "ann")
  }

  state.decline(manager, "gala", "ann", after)

  day = time.Date { year: 1970, month: 1, day: 1 }
  var held: SeatNumber? = none
  for change in changes {
    match change {
      :decline => {
        state.decline(manager, "gala", "ann", after)
        held = none
      }
      :book_in(number) => {
        // Her role allows just one of these.
        state.reinstate("gala", number, "ann", after) catch _ {}
        state.book_substitute("gala", number, "ann") catch _ {}
        held = held else number
      }
    }

    earned = state.statement_of("ann", Period { from: day, to: day }, after)
    expect earned.fees.map(fee => "{fee.amount}").join(" ")
      == ["", "35.50", "40.00"][(held else 1) - 1]
  }
}
