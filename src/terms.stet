// The terms that claims in several files share. One that belongs to a single subject is in that
// subject's file. No term is built, and none calls the code's lookups, so a slip in one of those
// can't change what's claimed.
part of state

// ## Bookings and seats

// The player's call for that service, unless they have none or have declined it.
spec fn State.booking(self, service_id: Str, player_id: Str) -> Call? {
  made = try @calls.row((service_id, player_id))
  if made.status is :declined { none } else { made }
}

spec fn are_apart(a: Slot, b: Slot) -> Bool { a.ends <= b.starts or b.ends <= a.starts }

spec fn State.is_free(self, player_id: Str, when: Slot) -> Bool {
  every service_id: Text {
    if @booking(service_id, player_id) is some(made) { are_apart(made.slot, when) }
  }
}

// How many bookings the player has in that week. It's the one term that reads an index, and
// `left_in_cap` claims that just those bookings are in it.
spec fn State.workload(self, player_id: Str, week: Int) -> Int {
  @calls.rows_with(it => it.week, (player_id, week)).size()
}

spec fn State.is_occupied(self, service_id: Str, seat_number: Int) -> Bool {
  any player_id: Text { @booking(service_id, player_id)?.seat_number == seat_number }
}

spec fn State.is_empty_seat(self, service_id: Str, seat_number: Int, wanted: Seat) -> Bool {
  @seats.row((service_id, seat_number)) == wanted and not @is_occupied(service_id, seat_number)
}

// The call has its service's time, and is for a seat that's empty there.
spec fn State.is_open_to(self, service_id: Str, made: Call) -> Bool {
  @services.row(service_id)?.slot == made.slot
    and @is_empty_seat(service_id, made.seat_number, made.seat)
}

// ## The queue

// The turn of the player's latest call, declined or not, or 0 if they have none.
spec fn State.last_turn(self, player_id: Str) -> Int {
  opaque

  claim every service_id: Text {
    if @calls.row((service_id, player_id)) is some(made) { made.turn <= result }
  }

  claim (any service_id: Text { @calls.row((service_id, player_id))?.turn == result })
    or (result == 0 and every service_id: Text { @calls.row((service_id, player_id)) is none })

  own = @calls.entries().filter(((key, _)) => key.1 == player_id)
  highest(own.map(((_, made)) => made.turn))
}

// The same, of just their calls that double.
spec fn State.last_doubling(self, player_id: Str) -> Int {
  opaque

  claim every service_id: Text {
    if @doubling_call(service_id, player_id) is some(made) { made.turn <= result }
  }

  claim (any service_id: Text { @doubling_call(service_id, player_id)?.turn == result })
    or (result == 0 and every service_id: Text { @doubling_call(service_id, player_id) is none })

  own = @calls.entries().filter(((key, made)) => key.1 == player_id and made.seat.doubles.size > 0)
  highest(own.map(((_, made)) => made.turn))
}

spec fn State.doubling_call(self, service_id: Str, player_id: Str) -> Call? {
  made = try @calls.row((service_id, player_id))
  if made.seat.doubles.size > 0 { made } else { none }
}

spec fn highest(turns: [Int]) -> Int {
  claim every turn in turns { turn <= result }
  claim if turns.is_empty() { result == 0 } else { turns.has(result) }

  last = turns.last() else return 0
  if turns.size == 1 { last } else { max(highest(turns[..turns.size - 1]), last) }
}

// `first` was called longer ago, or else their turns are equal and `second` doesn't outrank them.
spec fn State.may_go_before(self, first: Str, second: Str) -> Bool {
  @players.row(first) is some(a)
    and @players.row(second) is some(b)
    and (@last_turn(first) < @last_turn(second)
      or (@last_turn(first) == @last_turn(second) and a.rank <= b.rank))
}

// ## What has changed since `was`

// The player's call for that service, if they had none in `was`.
spec fn State.new_call(self, was: State, service_id: Str, player_id: Str) -> Call? {
  if was.calls.row((service_id, player_id)) is none {
    @calls.row((service_id, player_id))
  } else {
    none
  }
}

spec fn State.has_setup_of(self, was: State) -> Bool {
  identical(self, State { ..was, calls: @calls, latest_turn: @latest_turn })
}

spec fn State.has_calls_of(self, was: State, player_id: Str) -> Bool {
  (every service_id: Text {
    identical(@calls.row((service_id, player_id)), was.calls.row((service_id, player_id)))
  }) and every week: Int { @workload(player_id, week) == was.workload(player_id, week) }
}

// Nothing has changed but that there are new calls for this service.
spec fn State.only_adds_calls(self, was: State, service_id: Str) -> Bool {
  @has_setup_of(was) and every key: (Text, Text) {
    identical(@calls.row(key), was.calls.row(key))
      or (key.0 == service_id and was.calls.row(key) is none)
  }
}

// There may be new seats, but no seat or call has changed, and nor has any service but for its
// count of seats.
spec fn State.only_adds_seats(self, was: State) -> Bool {
  identical(self, State { ..was, services: @services, seats: @seats })
    and (every id: Text {
      match (was.services.row(id), @services.row(id)) {
        (some(earlier), some(found)) =>
          Service { ..earlier, seats_added: found.seats_added } == found
        (none, none) => true
        else => false
      }
    })
    and every key: (Text, Int) {
      was.seats.row(key) is none or identical(@seats.row(key), was.seats.row(key))
    }
}

// No call of the player's that has changed overlaps another of their bookings.
spec fn State.adds_no_clash(self, was: State, player_id: Str) -> Bool {
  every service_id: Text, other_id: Text {
    if @calls.row((service_id, player_id)) is some(made)
        and @booking(other_id, player_id) is some(other) {
      identical(@calls.row((service_id, player_id)), was.calls.row((service_id, player_id)))
        or other_id == service_id
        or are_apart(other.slot, made.slot)
    }
  }
}

spec fn State.new_calls_share_no_seat(self, was: State, service_id: Str) -> Bool {
  every first: Text, second: Text {
    if @new_call(was, service_id, first) is some(a)
        and @new_call(was, service_id, second) is some(b) {
      first == second or a.seat_number != b.seat_number
    }
  }
}

// Nothing has changed but that there are new calls, which are sound.
spec fn State.adds_only_sound_calls(self, was: State) -> Bool {
  old_calls_stay = every key: (Text, Text) {
    was.calls.row(key) is none or identical(@calls.row(key), was.calls.row(key))
  }

  @has_setup_of(was)
    and @latest_turn >= was.latest_turn
    and old_calls_stay
    and @new_calls_are_sound(was)
}

// No new call puts its player in two places at once or past their cap, or asks for an instrument
// that they don't play.
spec fn State.new_calls_are_sound(self, was: State) -> Bool {
  are_allowed = every service_id: Text, id: Text {
    if @new_call(was, service_id, id) is some(made) {
      made.status is :called
        and was.latest_turn < made.turn <= @latest_turn
        and @players.row(id) is some(details)
        and made.seat.is_playable_by(details)
        and @workload(id, made.slot.week()) <= details.weekly_cap
    }
  }

  are_allowed and every service_id: Text, other_id: Text, id: Text {
    if @new_call(was, service_id, id) is some(made) and @booking(other_id, id) is some(other) {
      other_id == service_id or are_apart(other.slot, made.slot)
    }
  }
}

// ## Offers
// A seat is always offered for a gap, which is some services that one player plays all of. The same
// terms do for a programme and for a single service, whose gap is just itself.

spec fn alone(service_id: Text, when: Slot) -> Occasions { [Occasion { service_id, slot: when }] }

// Its gap has just those of these services at which its seat is empty.
spec fn State.is_whole_gap(self, offered: Offer, occasions: [Occasion]) -> Bool {
  (every each in offered.gap {
    occasions.has(each) and @is_empty_seat(each.service_id, offered.seat_number, offered.seat)
  })
    and every each in occasions {
      if @is_empty_seat(each.service_id, offered.seat_number, offered.seat) {
        offered.gap.has(each)
      }
    }
}

// No seat is offered twice at one service.
spec fn are_different_offers(offers: [Offer]) -> Bool {
  every later in 0..offers.size, earlier in 0..later {
    offers[earlier].seat_number != offers[later].seat_number or every a in offers[earlier].gap {
      every b in offers[later].gap { a.service_id != b.service_id }
    }
  }
}

// With all of these services, they wouldn't be in two places at once, or be over their cap.
spec fn State.has_room_for(self, player_id: Str, details: Player, gap: [Occasion]) -> Bool {
  every each in gap {
    @is_free(player_id, each.slot)
      and @workload(player_id, each.slot.week()) + share_of_week(gap, each.slot.week())
        <= details.weekly_cap
  }
}

// A member who fits the seat, has room for its whole gap, and has no call at any of those services.
spec fn State.could_take(self, player_id: Str, offered: Offer) -> Bool {
  @players.row(player_id) is some(details)
    and details.role is :member
    and fits(details, offered.seat)
    and (every each in offered.gap { @calls.row((each.service_id, player_id)) is none })
    and @has_room_for(player_id, details, offered.gap)
}

// The player has a call for the seat at each service in its gap, all with one turn. None of their
// other calls has changed.
spec fn State.has_given(
  self,
  was: State,
  player_id: Str,
  offered: Offer,
  status: Status,
  turn: Int,
) -> Bool {
  has_them_all = every each in offered.gap {
    @calls.row((each.service_id, player_id)) == Call {
      seat_number: offered.seat_number,
      seat: offered.seat,
      slot: each.slot,
      status,
      turn,
    }
  }

  has_no_others = every service_id: Text {
    offered.gap.any(each => each.service_id == service_id)
      or identical(@calls.row((service_id, player_id)), was.calls.row((service_id, player_id)))
  }

  are_counted = every week: Int {
    @workload(player_id, week) <= was.workload(player_id, week) + share_of_week(offered.gap, week)
  }

  has_them_all and has_no_others and are_counted
}

// ## The rotation

// The rotation has called the player to the whole of this offer, and sent them to the back of the
// queue.
spec fn State.has_called(self, was: State, player_id: Str, offered: Offer) -> Bool {
  was.could_take(player_id, offered)
    and offered.gap.first() is some(first)
    and @calls.row((first.service_id, player_id)) is some(made)
    and @has_given(was, player_id, offered, :called, made.turn)
    and was.latest_turn < made.turn <= @latest_turn
}

// Rule 3 in NOTES.md. If someone could have taken the offer and was given nothing, then it has gone
// to someone who isn't behind them.
spec fn State.is_given_in_turn(self, was: State, offered: Offer) -> Bool {
  every left_out: Text {
    if was.could_take(left_out, offered) and @has_calls_of(was, left_out) {
      any chosen: Text {
        @has_called(was, chosen, offered) and was.may_go_before(chosen, left_out)
      }
    }
  }
}

// Each player has been called to the whole of one seat's gap among these services, or to nothing,
// and each gap has been offered in turn.
spec fn State.has_rotated(self, was: State, occasions: [Occasion]) -> Bool {
  are_whole = every id: Text {
    @has_calls_of(was, id) or any offered: Offer {
      was.is_whole_gap(offered, occasions) and @has_called(was, id, offered)
    }
  }

  are_all_offered = every each in occasions {
    every number: Int {
      if was.seats.row((each.service_id, number)) is some(wanted)
          and not was.is_occupied(each.service_id, number) {
        any offered: Offer {
          offered.seat_number == number
            and offered.seat == wanted
            and was.is_whole_gap(offered, occasions)
            and @is_given_in_turn(was, offered)
        }
      }
    }
  }

  are_whole and are_all_offered
}
