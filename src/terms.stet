// The terms in which claims speak of the stored rows. None of this is built, and the code doesn't
// share it, so a slip in a lookup or an index can't change what's claimed.
part of state

// The player's call for that service, unless they have none or have declined it.
spec fn State.booking(self, service_id: Str, player_id: Str) -> Call? {
  made = try @calls.row((service_id, player_id))
  if made.status is :declined { none } else { made }
}

spec fn are_apart(a: Slot, b: Slot) -> Bool { a.ends <= b.starts or b.ends <= a.starts }

spec fn State.is_free(self, player_id: Str, when: Slot) -> Bool {
  every service_id: Text {
    if @booking(service_id, player_id) is some(made) { are_apart(made.slot, when) }
  }
}

// How many bookings the player has in that week. It's the one term that reads an index, and
// `slots_in` claims that just those bookings are in it.
spec fn State.workload(self, player_id: Str, week: Int) -> Int {
  @calls.rows_with(it => it.week, (player_id, week)).size()
}

// With one more service, they wouldn't be in two places at once, or be over their cap.
spec fn State.has_room(self, player_id: Str, details: Player, when: Slot) -> Bool {
  @is_free(player_id, when) and @workload(player_id, when.week()) < details.weekly_cap
}

// The turn of the player's latest call, declined or not, or 0 if they have none.
spec fn State.last_turn(self, player_id: Str) -> Int {
  opaque

  claim every service_id: Text {
    if @calls.row((service_id, player_id)) is some(made) { made.turn <= result }
  }

  claim (any service_id: Text { @calls.row((service_id, player_id))?.turn == result })
    or (result == 0 and every service_id: Text { @calls.row((service_id, player_id)) is none })

  own = @calls.entries().filter(((key, _)) => key.1 == player_id)
  highest(own.map(((_, made)) => made.turn))
}

spec fn highest(turns: [Int]) -> Int {
  claim every turn in turns { turn <= result }
  claim if turns.is_empty() { result == 0 } else { turns.has(result) }

  last = turns.last() else return 0
  if turns.size == 1 { last } else { max(highest(turns[..turns.size - 1]), last) }
}

spec fn State.is_occupied(self, service_id: Str, seat_number: Int) -> Bool {
  any player_id: Text { @booking(service_id, player_id)?.seat_number == seat_number }
}
