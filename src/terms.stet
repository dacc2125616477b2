// The terms in which claims speak of the stored rows. None of this is built, and it calls none of
// the code's lookups, so a slip in one of those can't change what's claimed.
part of state

// The player's call for that service, unless they have none or have declined it.
spec fn State.booking(self, service_id: Str, player_id: Str) -> Call? {
  made = try @calls.row((service_id, player_id))
  if made.status is :declined { none } else { made }
}

spec fn are_apart(a: Slot, b: Slot) -> Bool { a.ends <= b.starts or b.ends <= a.starts }

spec fn State.is_free(self, player_id: Str, when: Slot) -> Bool {
  every service_id: Text {
    if @booking(service_id, player_id) is some(made) { are_apart(made.slot, when) }
  }
}

// How many bookings the player has in that week. It's the one term that reads an index, and
// `left_in_cap` claims that just those bookings are in it.
spec fn State.workload(self, player_id: Str, week: Int) -> Int {
  @calls.rows_with(it => it.week, (player_id, week)).size()
}

// The turn of the player's latest call, declined or not, or 0 if they have none.
spec fn State.last_turn(self, player_id: Str) -> Int {
  opaque

  claim every service_id: Text {
    if @calls.row((service_id, player_id)) is some(made) { made.turn <= result }
  }

  claim (any service_id: Text { @calls.row((service_id, player_id))?.turn == result })
    or (result == 0 and every service_id: Text { @calls.row((service_id, player_id)) is none })

  own = @calls.entries().filter(((key, _)) => key.1 == player_id)
  highest(own.map(((_, made)) => made.turn))
}

// The same, of just their calls that double.
spec fn State.last_doubling(self, player_id: Str) -> Int {
  opaque

  claim every service_id: Text {
    if @doubling_call(service_id, player_id) is some(made) { made.turn <= result }
  }

  claim (any service_id: Text { @doubling_call(service_id, player_id)?.turn == result })
    or (result == 0 and every service_id: Text { @doubling_call(service_id, player_id) is none })

  own = @calls.entries().filter(((key, made)) => key.1 == player_id and made.seat.doubles.size > 0)
  highest(own.map(((_, made)) => made.turn))
}

spec fn State.doubling_call(self, service_id: Str, player_id: Str) -> Call? {
  made = try @calls.row((service_id, player_id))
  if made.seat.doubles.size > 0 { made } else { none }
}

spec fn highest(turns: [Int]) -> Int {
  claim every turn in turns { turn <= result }
  claim if turns.is_empty() { result == 0 } else { turns.has(result) }

  last = turns.last() else return 0
  if turns.size == 1 { last } else { max(highest(turns[..turns.size - 1]), last) }
}

spec fn State.is_occupied(self, service_id: Str, seat_number: Int) -> Bool {
  any player_id: Text { @booking(service_id, player_id)?.seat_number == seat_number }
}

// The seat is empty, and this is a substitute who can play it and has room for the service.
spec fn State.could_book_substitute(
  self,
  service_id: Str,
  seat_number: Int,
  player_id: Str,
) -> Bool {
  @services.row(service_id) is some(found)
    and @seats.row((service_id, seat_number)) is some(wanted)
    and not @is_occupied(service_id, seat_number)
    and @players.row(player_id) is some(details)
    and details.role is :substitute
    and wanted.is_playable_by(details)
    and @has_room_for(player_id, details, alone(service_id, found.slot))
}

// The seat is empty, and this is a member who isn't booked at the service, fits the seat and has
// room. Until the service begins, they also have to have declined it.
spec fn State.could_reinstate(
  self,
  service_id: Str,
  seat_number: Int,
  player_id: Str,
  now: Moment,
) -> Bool {
  @services.row(service_id) is some(found)
    and @seats.row((service_id, seat_number)) is some(wanted)
    and not @is_occupied(service_id, seat_number)
    and @players.row(player_id) is some(details)
    and details.role is :member
    and @booking(service_id, player_id) is none
    and (found.slot.starts <= now or @calls.row((service_id, player_id)) is not none)
    and fits(details, wanted)
    and @has_room_for(player_id, details, alone(service_id, found.slot))
}

// `first` was called longer ago, or else their turns are equal and `second` doesn't outrank them.
spec fn State.may_go_before(self, first: Str, second: Str) -> Bool {
  @players.row(first) is some(a)
    and @players.row(second) is some(b)
    and (@last_turn(first) < @last_turn(second)
      or (@last_turn(first) == @last_turn(second) and a.rank <= b.rank))
}

// The player's call for that service, if they had none in `was`.
spec fn State.new_call(self, was: State, service_id: Str, player_id: Str) -> Call? {
  if was.calls.row((service_id, player_id)) is none {
    @calls.row((service_id, player_id))
  } else {
    none
  }
}

spec fn State.has_setup_of(self, was: State) -> Bool {
  identical(self, State { ..was, calls: @calls, latest_turn: @latest_turn })
}

// Nothing has changed but that there are new calls for this service.
spec fn State.only_adds_calls(self, was: State, service_id: Str) -> Bool {
  @has_setup_of(was) and every key: (Text, Text) {
    identical(@calls.row(key), was.calls.row(key))
      or (key.0 == service_id and was.calls.row(key) is none)
  }
}

// There may be new seats, but no seat or call has changed, and nor has any service but for its
// count of seats.
spec fn State.only_adds_seats(self, was: State) -> Bool {
  identical(self, State { ..was, services: @services, seats: @seats })
    and (every id: Text {
      match (was.services.row(id), @services.row(id)) {
        (some(earlier), some(found)) =>
          Service { ..earlier, seats_added: found.seats_added } == found
        (none, none) => true
        else => false
      }
    })
    and every key: (Text, Int) {
      was.seats.row(key) is none or identical(@seats.row(key), was.seats.row(key))
    }
}

spec fn State.new_calls_share_no_seat(self, was: State, service_id: Str) -> Bool {
  every first: Text, second: Text {
    if @new_call(was, service_id, first) is some(a)
        and @new_call(was, service_id, second) is some(b) {
      first == second or a.seat_number != b.seat_number
    }
  }
}

spec fn have_different_numbers(seats: [(Int, Seat)]) -> Bool {
  every later in 0..seats.size, earlier in 0..later { seats[earlier].0 != seats[later].0 }
}

// ## Offers
// A seat is always offered for a gap, which is some services that one player plays all of. The same
// terms do for a programme and for a single service, whose gap is just itself.

spec fn alone(service_id: Text, when: Slot) -> Occasions { [Occasion { service_id, slot: when }] }

spec fn State.is_empty_seat(self, service_id: Str, seat_number: Int, wanted: Seat) -> Bool {
  @seats.row((service_id, seat_number)) == wanted and not @is_occupied(service_id, seat_number)
}

// The call has its service's time, and is for a seat that's empty there.
spec fn State.is_open_to(self, service_id: Str, made: Call) -> Bool {
  @services.row(service_id)?.slot == made.slot
    and @is_empty_seat(service_id, made.seat_number, made.seat)
}

// No call of the player's that has changed overlaps another of their bookings.
spec fn State.adds_no_clash(self, was: State, player_id: Str) -> Bool {
  every service_id: Text, other_id: Text {
    if @calls.row((service_id, player_id)) is some(made)
        and @booking(other_id, player_id) is some(other) {
      identical(@calls.row((service_id, player_id)), was.calls.row((service_id, player_id)))
        or other_id == service_id
        or are_apart(other.slot, made.slot)
    }
  }
}

// Its gap has just those of these services at which its seat is empty.
spec fn State.is_whole_gap(self, offered: Offer, occasions: [Occasion]) -> Bool {
  (every each in offered.gap {
    occasions.has(each) and @is_empty_seat(each.service_id, offered.seat_number, offered.seat)
  })
    and every each in occasions {
      if @is_empty_seat(each.service_id, offered.seat_number, offered.seat) {
        offered.gap.has(each)
      }
    }
}

// With all of these services, they wouldn't be in two places at once, or be over their cap.
spec fn State.has_room_for(self, player_id: Str, details: Player, gap: [Occasion]) -> Bool {
  every each in gap {
    @is_free(player_id, each.slot)
      and @workload(player_id, each.slot.week()) + share_of_week(gap, each.slot.week())
        <= details.weekly_cap
  }
}

// A member who fits the seat, has room for its whole gap, and has no call at any of those services.
spec fn State.could_take(self, player_id: Str, offered: Offer) -> Bool {
  @players.row(player_id) is some(details)
    and details.role is :member
    and fits(details, offered.seat)
    and (every each in offered.gap { @calls.row((each.service_id, player_id)) is none })
    and @has_room_for(player_id, details, offered.gap)
}

spec fn State.has_calls_of(self, was: State, player_id: Str) -> Bool {
  (every service_id: Text {
    identical(@calls.row((service_id, player_id)), was.calls.row((service_id, player_id)))
  }) and every week: Int { @workload(player_id, week) == was.workload(player_id, week) }
}

// The player has a call for the seat at each service in its gap, all with one turn. None of their
// other calls has changed.
spec fn State.has_given(
  self,
  was: State,
  player_id: Str,
  offered: Offer,
  status: Status,
  turn: Int,
) -> Bool {
  has_them_all = every each in offered.gap {
    @calls.row((each.service_id, player_id)) == Call {
      seat_number: offered.seat_number,
      seat: offered.seat,
      slot: each.slot,
      status,
      turn,
    }
  }

  has_no_others = every service_id: Text {
    offered.gap.any(each => each.service_id == service_id)
      or identical(@calls.row((service_id, player_id)), was.calls.row((service_id, player_id)))
  }

  are_counted = every week: Int {
    @workload(player_id, week) <= was.workload(player_id, week) + share_of_week(offered.gap, week)
  }

  has_them_all and has_no_others and are_counted
}

// The rotation has called the player to the whole of this offer, and sent them to the back of the
// queue.
spec fn State.has_called(self, was: State, player_id: Str, offered: Offer) -> Bool {
  was.could_take(player_id, offered)
    and offered.gap.first() is some(first)
    and @calls.row((first.service_id, player_id)) is some(made)
    and @has_given(was, player_id, offered, :called, made.turn)
    and was.latest_turn < made.turn <= @latest_turn
}

// The player has accepted the whole of this offer, and nothing else has changed.
spec fn State.has_booked_substitute(self, was: State, player_id: Str, offered: Offer) -> Bool {
  @has_setup_of(was)
    and @latest_turn == was.latest_turn + 1
    and @has_given(was, player_id, offered, :accepted, @latest_turn)
    and every id: Text { id == player_id or @has_calls_of(was, id) }
}

// Rule 3 in NOTES.md. If someone could have taken the offer and was given nothing, then it has gone
// to someone who isn't behind them.
spec fn State.is_given_in_turn(self, was: State, offered: Offer) -> Bool {
  every left_out: Text {
    if was.could_take(left_out, offered) and @has_calls_of(was, left_out) {
      any chosen: Text {
        @has_called(was, chosen, offered) and was.may_go_before(chosen, left_out)
      }
    }
  }
}

// Each player has been called to the whole of one seat's gap among these services, or to nothing,
// and each gap has been offered in turn.
spec fn State.has_rotated(self, was: State, occasions: [Occasion]) -> Bool {
  are_whole = every id: Text {
    @has_calls_of(was, id) or any offered: Offer {
      was.is_whole_gap(offered, occasions) and @has_called(was, id, offered)
    }
  }

  are_all_offered = every each in occasions {
    every number: Int {
      if was.seats.row((each.service_id, number)) is some(wanted)
          and not was.is_occupied(each.service_id, number) {
        any offered: Offer {
          offered.seat_number == number
            and offered.seat == wanted
            and was.is_whole_gap(offered, occasions)
            and @is_given_in_turn(was, offered)
        }
      }
    }
  }

  are_whole and are_all_offered
}

// Nothing has changed but that there are new calls, which are sound.
spec fn State.adds_only_sound_calls(self, was: State) -> Bool {
  old_calls_stay = every key: (Text, Text) {
    was.calls.row(key) is none or identical(@calls.row(key), was.calls.row(key))
  }

  @has_setup_of(was)
    and @latest_turn >= was.latest_turn
    and old_calls_stay
    and @new_calls_are_sound(was)
}

// No new call puts its player in two places at once or past their cap, or asks for an instrument
// that they don't play.
spec fn State.new_calls_are_sound(self, was: State) -> Bool {
  are_allowed = every service_id: Text, id: Text {
    if @new_call(was, service_id, id) is some(made) {
      made.status is :called
        and was.latest_turn < made.turn <= @latest_turn
        and @players.row(id) is some(details)
        and made.seat.is_playable_by(details)
        and @workload(id, made.slot.week()) <= details.weekly_cap
    }
  }

  are_allowed and every service_id: Text, other_id: Text, id: Text {
    if @new_call(was, service_id, id) is some(made) and @booking(other_id, id) is some(other) {
      other_id == service_id or are_apart(other.slot, made.slot)
    }
  }
}

// No seat is offered twice at one service.
spec fn are_different_offers(offers: [Offer]) -> Bool {
  every later in 0..offers.size, earlier in 0..later {
    offers[earlier].seat_number != offers[later].seat_number or every a in offers[earlier].gap {
      every b in offers[later].gap { a.service_id != b.service_id }
    }
  }
}

spec fn State.is_true_candidate(self, who: Candidate, occasions: [Occasion]) -> Bool {
  @players.row(who.id) == who.player
    and who.last_turn == @last_turn(who.id)
    and who.last_doubling == @last_doubling(who.id)
    and who.room.size == occasions.size
    and every at in 0..occasions.size {
      who.room[at]
        == if @calls.row((occasions[at].service_id, who.id)) is none
            and @is_free(who.id, occasions[at].slot) {
              max(who.player.weekly_cap - @workload(who.id, occasions[at].slot.week()), 0)
            } else {
              0
            }
    }
}

// Each offer goes to someone who could take it, and passes over nobody who's given nothing.
spec fn State.is_fair_plan(self, plan: rotation.Plan, offers: [Offer]) -> Bool {
  if plan.holders.size != offers.size { return false }

  are_able = every at in 0..offers.size {
    if plan.holders[at] is some(place) {
      plan.queue.get(place) is some(chosen) and @could_take(chosen.id, offers[at])
    }
  }

  is_in_order = every later in 0..plan.queue.size, earlier in 0..later {
    @may_go_before(plan.queue[earlier].id, plan.queue[later].id)
  }

  passes_nobody = every at in 0..offers.size {
    every left_out: Text {
      if @could_take(left_out, offers[at]) {
        (plan.holder_of(at) is some(chosen) and @may_go_before(chosen.id, left_out))
          or any other in 0..offers.size { plan.holder_of(other)?.id == left_out }
      }
    }
  }

  are_able and is_in_order and passes_nobody
}

// If two players could swap a doubling seat and a plain one, the doubler is the one who has waited
// longer to double, or has waited as long and isn't behind the other.
spec fn State.shares_out_doubling(self, plan: rotation.Plan, offers: [Offer]) -> Bool {
  every at in 0..offers.size, plain in 0..offers.size {
    if offers[at].seat.doubles.size > 0
        and offers[plain].seat.doubles.size == 0
        and plan.holder_of(at) is some(doubler)
        and plan.holder_of(plain) is some(other)
        and @could_take(doubler.id, offers[plain])
        and @could_take(other.id, offers[at]) {
      @last_doubling(doubler.id) < @last_doubling(other.id)
        or (@last_doubling(doubler.id) == @last_doubling(other.id)
          and @may_go_before(doubler.id, other.id))
    }
  }
}

// The new calls are just those that the plan makes for its first `count` offers.
spec fn State.has_saved(
  self,
  was: State,
  offers: [Offer],
  plan: rotation.Plan,
  count: Int,
) -> Bool {
  are_all_saved = every at in 0..count {
    if plan.holders.get(at) is some(some(place)) {
      plan.queue.get(place) is some(chosen)
        and offers.get(at) is some(offered)
        and @has_given(was, chosen.id, offered, :called, was.latest_turn + 1 + place)
    }
  }

  are_all_planned = every id: Text {
    @has_calls_of(was, id) or any at in 0..count { plan.holder_of(at)?.id == id }
  }

  @has_setup_of(was) and are_all_saved and are_all_planned
}

// ## Programmes

// The service is in that programme, and hasn't begun.
spec fn State.is_remaining(self, programme_id: Str, service_id: Str, now: Moment) -> Bool {
  @services.row(service_id) is some(found)
    and found.programme is some(id)
    and id == programme_id
    and now < found.slot.starts
}

// These are just the programme's remaining services, with their true times.
spec fn State.are_remaining(self, occasions: [Occasion], programme_id: Str, now: Moment) -> Bool {
  (every each in occasions {
    @is_remaining(programme_id, each.service_id, now)
      and @services.row(each.service_id)?.slot == each.slot
  })
    and every service_id: Text {
      if @is_remaining(programme_id, service_id, now) {
        occasions.any(each => each.service_id == service_id)
      }
    }
}

// It's a manager or the member themselves, and they're booked at one of the remaining services.
spec fn State.could_answer(
  self,
  viewer: Viewer,
  programme_id: Str,
  player_id: Str,
  now: Moment,
) -> Bool {
  @has_true_copies()
    and (viewer.standing is :manager or (viewer.standing is :member and viewer.id == player_id))
    and any service_id: Text {
      @is_remaining(programme_id, service_id, now) and @booking(service_id, player_id) is not none
    }
}

// These are just those of the programme's remaining services at which the player is booked.
spec fn State.are_held(
  self,
  occasions: [Occasion],
  programme_id: Str,
  player_id: Str,
  now: Moment,
) -> Bool {
  (every each in occasions {
    @is_remaining(programme_id, each.service_id, now)
      and @services.row(each.service_id)?.slot == each.slot
      and @booking(each.service_id, player_id) is not none
  })
    and every service_id: Text {
      if @is_remaining(programme_id, service_id, now)
          and @booking(service_id, player_id) is not none {
        occasions.any(each => each.service_id == service_id)
      }
    }
}

// The player's bookings at these services now have that status, and their other calls are
// unchanged.
spec fn State.has_answered(
  self,
  was: State,
  player_id: Str,
  occasions: [Occasion],
  status: Status,
) -> Bool {
  (every each in occasions {
    was.calls.row((each.service_id, player_id)) is some(made)
      and @calls.row((each.service_id, player_id)) == Call { ..made, status }
  })
    and every service_id: Text {
      occasions.any(each => each.service_id == service_id)
        or identical(@calls.row((service_id, player_id)), was.calls.row((service_id, player_id)))
    }
}

spec fn State.holds(self, player_id: Str, service_id: Str, offered: Offer) -> Bool {
  @calls.row((service_id, player_id)) is some(made)
    and made.seat_number == offered.seat_number
    and made.seat == offered.seat
}

// Its gap has just those of these services at which the player has its seat.
spec fn State.is_held_by(self, offered: Offer, player_id: Str, occasions: [Occasion]) -> Bool {
  (every each in offered.gap {
    occasions.has(each) and @holds(player_id, each.service_id, offered)
  })
    and every each in occasions {
      if @holds(player_id, each.service_id, offered) { offered.gap.has(each) }
    }
}

// Each seat that the player had at these services has been offered in turn, for just those at which
// they had it. Everyone else has been called to the whole of one such offer, or to nothing.
spec fn State.has_passed_on(self, was: State, player_id: Str, occasions: [Occasion]) -> Bool {
  are_whole = every id: Text {
    id == player_id or @has_calls_of(was, id) or any offered: Offer {
      was.is_held_by(offered, player_id, occasions) and @has_called(was, id, offered)
    }
  }

  are_all_offered = every each in occasions {
    any offered: Offer {
      was.holds(player_id, each.service_id, offered)
        and was.is_held_by(offered, player_id, occasions)
        and @is_given_in_turn(was, offered)
    }
  }

  are_whole and are_all_offered
}

// Each new call is for a seat that this player has given up, and no two are for the same one.
spec fn State.fills_only_seats_of(self, was: State, player_id: Str) -> Bool {
  were_given_up = every service_id: Text, other: Text {
    if @new_call(was, service_id, other) is some(next) {
      was.booking(service_id, player_id) is some(made)
        and @booking(service_id, player_id) is none
        and next.seat_number == made.seat_number
        and next.seat == made.seat
        and was.services.row(service_id)?.slot == next.slot
    }
  }

  were_given_up and every service_id: Text { @new_calls_share_no_seat(was, service_id) }
}

// ## Editing a service

// It hasn't begun and won't have. If its time changes, its programme and its players all have room.
spec fn State.could_edit(self, service_id: Str, when: Slot, now: Moment) -> Bool {
  found = @services.row(service_id) else return false
  has_room = (if found.programme is some(id) { @fits_in_programme(id, service_id, when) })
    and every player_id: Text { @could_move(service_id, player_id, when) }

  now < found.slot.starts and now < when.starts and (when == found.slot or has_room)
}

// No other service in that programme overlaps this time.
spec fn State.fits_in_programme(self, programme_id: Str, service_id: Str, when: Slot) -> Bool {
  every other_id: Text {
    if @services.row(other_id) is some(other)
        and other.programme is some(id)
        and id == programme_id {
      other_id == service_id or are_apart(other.slot, when)
    }
  }
}

// If the player is booked for this service, they have no other booking at that time, and it's in
// the same week or in one where they're under their cap.
spec fn State.could_move(self, service_id: Str, player_id: Str, when: Slot) -> Bool {
  made = @booking(service_id, player_id) else return true
  is_otherwise_free = every other_id: Text {
    if @booking(other_id, player_id) is some(other) {
      other_id == service_id or are_apart(other.slot, when)
    }
  }

  is_otherwise_free
    and @players.row(player_id) is some(details)
    and (made.slot.week() == when.week() or @workload(player_id, when.week()) < details.weekly_cap)
}

// If there was such a call, it has that time and is otherwise as it was. If not, there's still
// none.
spec fn State.has_moved_call(self, was: State, key: (Text, Text), when: Slot) -> Bool {
  match was.calls.row(key) {
    some(made) => @calls.row(key) == Call { ..made, slot: when }
    none => @calls.row(key) is none
  }
}

spec fn State.has_moved_calls(self, was: State, service_id: Str, when: Slot) -> Bool {
  every key: (Text, Text) {
    if key.0 == service_id {
      @has_moved_call(was, key, when)
    } else {
      identical(@calls.row(key), was.calls.row(key))
    }
  }
}

// The service has the details and time of `new`, and its calls have gone with it. Nothing else has
// changed.
spec fn State.has_edited(self, was: State, service_id: Str, new: Service) -> Bool {
  identical(self, State { ..was, services: @services, calls: @calls })
    and @services.differs_only_at(was.services, service_id)
    and was.services.row(service_id) is some(found)
    and @services.row(service_id)
      == Service { ..found, title: new.title, kind: new.kind, venue: new.venue, slot: new.slot }
    and if new.slot == found.slot {
      identical(@calls, was.calls)
    } else {
      @has_moved_calls(was, service_id, new.slot)
    }
}
