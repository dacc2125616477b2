// How a call is accepted or declined, at one service or for a whole programme.
part of state

pub fn State.accept(edit self, viewer: Viewer, service_id: Str, player_id: Str, now: Moment) {
  claim succeeds
    == ((old self).call_to_answer(viewer, service_id, player_id, now) succeeds
      and (old self).booking(service_id, player_id) is not none)
  claim if succeeds {
    (old @calls).row((service_id, player_id)) is some(made)
      and @calls.row((service_id, player_id)) == Call { ..made, status: :accepted }
  }

  made = @call_to_answer(viewer, service_id, player_id, now)
  if not made.is_booked() {
    fail error.conflict("the call has been declined", code: "declined")
  }

  @calls.put((service_id, player_id), Call { ..made, status: :accepted })
}

// The player has used their turn, and their seat goes to the next in the rotation.
pub fn State.decline(edit self, viewer: Viewer, service_id: Str, player_id: Str, now: Moment) {
  claim succeeds == ((old self).call_to_answer(viewer, service_id, player_id, now) succeeds)
  claim if succeeds {
    (old @calls).row((service_id, player_id)) is some(made)
      and @calls.row((service_id, player_id)) == Call { ..made, status: :declined }
  }

  claim @has_setup_of(old self) and @latest_turn >= old @latest_turn
  claim every key: (Text, Text) {
    key == (service_id, player_id)
      or identical(@calls.row(key), (old @calls).row(key))
      or (key.0 == service_id and (old @calls).row(key) is none)
  }

  // Only the seat that they gave up is offered, and only until the service begins.
  claim every id: Text {
    if @new_call(old self, service_id, id) is some(next) {
      succeeds
        and (old self).booking(service_id, player_id) is some(made)
        and now < made.slot.starts
        and next.seat_number == made.seat_number
        and next.seat == made.seat
        and next.slot == made.slot
    }
  }

  claim @new_calls_are_sound(old self) and @new_calls_share_no_seat(old self, service_id)
  claim if succeeds
      and (old self).booking(service_id, player_id) is some(made)
      and now < made.slot.starts {
    @has_passed_on(old self, player_id, alone(service_id, made.slot))
  }

  made = @call_to_answer(viewer, service_id, player_id, now)
  if not made.is_booked() { return }

  spec was = self
  @calls.put((service_id, player_id), Call { ..made, status: :declined })

  // Everyone else stands as they did.
  prove every id: Text, week: Int {
    id == player_id or @workload(id, week) == was.workload(id, week)
  }

  if made.slot.has_begun(now) { return }

  gap = offer.one_service(service_id, made.slot)
  given_up = [Offer { seat_number: made.seat_number, seat: made.seat, gap }]
  spec between = self
  @call_members(gap, given_up)
  proof decline_is_passed_on(self, between, was, player_id, gap, given_up)
}

// A member answers their own calls until the service begins. A manager can record anyone's answer
// at any time, as when someone phones in sick or doesn't turn up.
fn State.call_to_answer(
  self,
  viewer: Viewer,
  service_id: Str,
  player_id: Str,
  now: Moment,
) -> Call {
  claim succeeds
    == (@calls.get((service_id, player_id)) is some(made)
      and (viewer.standing is :manager
        or (viewer.standing is :member and viewer.id == player_id and now < made.slot.starts)))
  claim if succeeds { @calls.get((service_id, player_id)) == result }

  viewer.check_may_answer_for(player_id)
  found = error.found(@calls.get((service_id, player_id)))
  if viewer.standing is :member { check_upcoming(found.slot, now) }
  found
}

fn Viewer.check_may_answer_for(self, player_id: Str) {
  if @standing is :substitute { fail error.forbidden("a substitute answers by phone") }
  if not @may_see_affairs_of(player_id) { fail error.not_found() }
}

// ## A whole programme

// It leaves alone the calls that have been declined.
pub fn State.accept_programme(edit self, viewer: Viewer, id: Str, player_id: Str, now: Moment) {
  claim if (old self).could_answer(viewer, id, player_id, now) { succeeds }
  claim if succeeds {
    any held: Occasions {
      (old self).are_held(held, id, player_id, now)
        and @has_answered(old self, player_id, held, :accepted)
    }
  }

  claim if succeeds {
    every other: Text { other == player_id or @has_calls_of(old self, other) }
  }

  held = @bookings_to_answer(viewer, id, player_id, now)
  if held.is_empty() {
    fail error.conflict("the calls have all been declined", code: "declined")
  }

  @record_answers(viewer, player_id, held, :accepted, now)
}

// Each seat that they give up is offered for just the services at which they held it.
pub fn State.decline_programme(edit self, viewer: Viewer, id: Str, player_id: Str, now: Moment) {
  claim if (old self).could_answer(viewer, id, player_id, now) { succeeds }
  claim if succeeds {
    any held: Occasions {
      (old self).are_held(held, id, player_id, now)
        and @has_answered(old self, player_id, held, :declined)
        and @has_passed_on(old self, player_id, held)
    }
  }

  claim if succeeds { @fills_only_seats_of(old self, player_id) }
  claim if succeeds { @new_calls_are_sound(old self) }

  held = @bookings_to_answer(viewer, id, player_id, now)
  if held.is_empty() { return }

  given_up = @seats_held(player_id, held)
  spec was = self
  @record_answers(viewer, player_id, held, :declined, now)
  spec between = self
  @call_members(held, given_up)
  proof {
    decline_is_passed_on(self, between, was, player_id, held, given_up)
    decline_frees_the_seats(self, between, was, player_id, held, given_up)
  }
}

// Those of a programme's remaining services at which the player has a call that they haven't
// declined. It fails if they have no call at any of them.
fn State.bookings_to_answer(
  self,
  viewer: Viewer,
  programme_id: Str,
  player_id: Str,
  now: Moment,
) -> Occasions {
  claim if @could_answer(viewer, programme_id, player_id, now) { succeeds }
  claim if succeeds { @are_held(result, programme_id, player_id, now) }

  viewer.check_may_answer_for(player_id)
  remaining = @remaining(programme_id, now)
  if not remaining.any(each => @calls.has((each.service_id, player_id))) { fail error.not_found() }
  remaining.filter(
    each => @calls.get((each.service_id, player_id)) is some(made) and made.is_booked()
  )
}

fn State.record_answers(
  edit self,
  viewer: Viewer,
  player_id: Str,
  held: Occasions,
  status: Status,
  now: Moment,
) {
  claim @has_setup_of(old self) and @latest_turn == old @latest_turn
  claim every id: Text { id == player_id or @has_calls_of(old self, id) }
  claim if succeeds { @has_answered(old self, player_id, held, status) }
  claim succeeds == every each in held {
    (old self).call_to_answer(viewer, each.service_id, player_id, now) succeeds
  }

  for done, each in held {
    invariant @has_setup_of(old self) and @latest_turn == old @latest_turn
    invariant every id: Text { id == player_id or @has_calls_of(old self, id) }
    invariant @has_answered(old self, player_id, held[..done], status)
    invariant every earlier in held[..done] {
      (old self).call_to_answer(viewer, earlier.service_id, player_id, now) succeeds
    }

    made = @call_to_answer(viewer, each.service_id, player_id, now)
    @calls.put((each.service_id, player_id), Call { ..made, status })
  }
}

// Each seat that the player has a call for, with those of the services at which they do.
fn State.seats_held(self, player_id: Str, occasions: Occasions) -> List<Offer> {
  claim every each in result {
    each.is_among(occasions) and @is_held_by(each, player_id, occasions)
  }

  claim are_different_offers(result)
  claim every each in occasions {
    @calls.row((each.service_id, player_id)) is none
      or result.any(offered => @holds(player_id, each.service_id, offered))
  }

  seats = offer.in_order(occasions.filter_map(each => @seat_held(each.service_id, player_id)))
  seats.map(((seat_number, wanted)) => Offer {
    seat_number,
    seat: wanted,
    gap: occasions.filter(each => {
      @seat_held(each.service_id, player_id) is some((number, held))
        and number == seat_number
        and held == wanted
    }),
  })
}

fn State.seat_held(self, service_id: Str, player_id: Str) -> (Int, Seat)? {
  made = try @calls.get((service_id, player_id))
  (made.seat_number, made.seat)
}

// ## Terms for the claims above

// It's a manager or the member themselves, and they're booked at one of the remaining services.
spec fn State.could_answer(
  self,
  viewer: Viewer,
  programme_id: Str,
  player_id: Str,
  now: Moment,
) -> Bool {
  @has_true_copies()
    and (viewer.standing is :manager or (viewer.standing is :member and viewer.id == player_id))
    and any service_id: Text {
      @is_remaining(programme_id, service_id, now) and @booking(service_id, player_id) is not none
    }
}

// These are just those of the programme's remaining services at which the player is booked.
spec fn State.are_held(
  self,
  occasions: [Occasion],
  programme_id: Str,
  player_id: Str,
  now: Moment,
) -> Bool {
  (every each in occasions {
    @is_remaining(programme_id, each.service_id, now)
      and @services.row(each.service_id)?.slot == each.slot
      and @booking(each.service_id, player_id) is not none
  })
    and every service_id: Text {
      if @is_remaining(programme_id, service_id, now)
          and @booking(service_id, player_id) is not none {
        occasions.any(each => each.service_id == service_id)
      }
    }
}

// The player's bookings at these services now have that status, and their other calls are
// unchanged.
spec fn State.has_answered(
  self,
  was: State,
  player_id: Str,
  occasions: [Occasion],
  status: Status,
) -> Bool {
  (every each in occasions {
    was.calls.row((each.service_id, player_id)) is some(made)
      and @calls.row((each.service_id, player_id)) == Call { ..made, status }
  })
    and every service_id: Text {
      occasions.any(each => each.service_id == service_id)
        or identical(@calls.row((service_id, player_id)), was.calls.row((service_id, player_id)))
    }
}

spec fn State.holds(self, player_id: Str, service_id: Str, offered: Offer) -> Bool {
  @calls.row((service_id, player_id)) is some(made)
    and made.seat_number == offered.seat_number
    and made.seat == offered.seat
}

// Its gap has just those of these services at which the player has its seat.
spec fn State.is_held_by(self, offered: Offer, player_id: Str, occasions: [Occasion]) -> Bool {
  (every each in offered.gap {
    occasions.has(each) and @holds(player_id, each.service_id, offered)
  })
    and every each in occasions {
      if @holds(player_id, each.service_id, offered) { offered.gap.has(each) }
    }
}

// Each seat that the player had at these services has been offered in turn, for just those at which
// they had it. Everyone else has been called to the whole of one such offer, or to nothing.
spec fn State.has_passed_on(self, was: State, player_id: Str, occasions: [Occasion]) -> Bool {
  are_whole = every id: Text {
    id == player_id or @has_calls_of(was, id) or any offered: Offer {
      was.is_held_by(offered, player_id, occasions) and @has_called(was, id, offered)
    }
  }

  are_all_offered = every each in occasions {
    any offered: Offer {
      was.holds(player_id, each.service_id, offered)
        and was.is_held_by(offered, player_id, occasions)
        and @is_given_in_turn(was, offered)
    }
  }

  are_whole and are_all_offered
}

// Each new call is for a seat that this player has given up, and no two are for the same one.
spec fn State.fills_only_seats_of(self, was: State, player_id: Str) -> Bool {
  were_given_up = every service_id: Text, other: Text {
    if @new_call(was, service_id, other) is some(next) {
      was.booking(service_id, player_id) is some(made)
        and @booking(service_id, player_id) is none
        and next.seat_number == made.seat_number
        and next.seat == made.seat
        and was.services.row(service_id)?.slot == next.slot
    }
  }

  were_given_up and every service_id: Text { @new_calls_share_no_seat(was, service_id) }
}
