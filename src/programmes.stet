// How services are put together in a programme, and booked as a whole.
part of state

pub fn State.make_programme(
  edit self,
  id: Str,
  take new: Programme,
  service_ids: ServiceIds,
  now: Moment,
) {
  chosen =
    service_ids.map(each => error.check_field("services", @services.get(each), "has an unknown id"))
  for each in chosen { check_upcoming(each.slot, now) }
  for each in chosen { check_outside_programme(each) }
  if chosen.any(each => each.seats_added > 0) {
    fail error.conflict("one of the services has had seats of its own", code: "has_seats")
  }

  for later, each in chosen {
    if chosen[..later].any(earlier => earlier.slot.overlaps(each.slot)) {
      fail error.conflict("two of the services overlap", code: "overlap")
    }
  }

  @programmes.insert(id, new)
  for each in service_ids {
    invariant every other: Text {
      @services.row(other)?.slot == (old @services).row(other)?.slot
    }

    _ = @services.update(each, found => found.programme = id)
  }
}

fn check_outside_programme(found: Service) {
  if found.programme is not none {
    fail error.conflict("the service is in a programme", code: "in_programme")
  }
}

pub fn State.add_programme_seats(edit self, id: Str, needs: [Need], now: Moment) {
  claim @only_adds_seats(old self)

  remaining = @remaining(id, now)

  // Their counts differ only if the clock has been set back.
  var last_number = 0
  for (_, each) in @services_in(id) { last_number = max(last_number, each.seats_added) }
  for each in remaining { @enter_seats(each.service_id, needs, last_number) }
}

pub fn State.remove_programme_seat(edit self, id: Str, seat_number: Int, now: Moment) {
  remaining = @remaining(id, now)
  _ = @seat_in(remaining, seat_number)
  for each in remaining { @delete_seat(each.service_id, seat_number) }
}

// Offers each seat's whole gap to one member.
pub fn State.rotate_programme(edit self, id: Str, now: Moment) {
  claim succeeds == any service_id: Text { (old self).is_remaining(id, service_id, now) }
  claim if succeeds {
    any remaining: Occasions {
      (old self).are_remaining(remaining, id, now) and @has_rotated(old self, remaining)
    }
  }

  claim @adds_only_sound_calls(old self)
  claim every service_id: Text { @new_calls_share_no_seat(old self, service_id) }
  claim every service_id: Text, player_id: Text {
    if @new_call(old self, service_id, player_id) is some(made) {
      (old self).is_open_to(service_id, made)
    }
  }

  @fill_gaps(@remaining(id, now))
}

// It leaves alone the calls that have been declined.
pub fn State.accept_programme(edit self, viewer: Viewer, id: Str, player_id: Str, now: Moment) {
  claim if (old self).could_answer(viewer, id, player_id, now) { succeeds }
  claim if succeeds {
    any held: Occasions {
      (old self).are_held(held, id, player_id, now)
        and @has_answered(old self, player_id, held, :accepted)
    }
  }

  claim if succeeds {
    every other: Text { other == player_id or @has_calls_of(old self, other) }
  }

  held = @bookings_to_answer(viewer, id, player_id, now)
  if held.is_empty() {
    fail error.conflict("the calls have all been declined", code: "declined")
  }

  @record_answers(viewer, player_id, held, :accepted, now)
}

// Each seat that they give up is offered for just the services at which they held it.
pub fn State.decline_programme(edit self, viewer: Viewer, id: Str, player_id: Str, now: Moment) {
  claim if (old self).could_answer(viewer, id, player_id, now) { succeeds }
  claim if succeeds {
    any held: Occasions {
      (old self).are_held(held, id, player_id, now)
        and @has_answered(old self, player_id, held, :declined)
        and @has_passed_on(old self, player_id, held)
    }
  }

  claim if succeeds { @fills_only_seats_of(old self, player_id) }
  claim if succeeds { @new_calls_are_sound(old self) }

  held = @bookings_to_answer(viewer, id, player_id, now)
  if held.is_empty() { return }

  given_up = @seats_held(player_id, held)
  spec was = self
  @record_answers(viewer, player_id, held, :declined, now)
  spec between = self
  @call_members(held, given_up)
  proof {
    decline_is_passed_on(self, between, was, player_id, held, given_up)
    decline_frees_the_seats(self, between, was, player_id, held, given_up)
  }
}

fn State.record_answers(
  edit self,
  viewer: Viewer,
  player_id: Str,
  held: Occasions,
  status: Status,
  now: Moment,
) {
  claim @has_setup_of(old self) and @latest_turn == old @latest_turn
  claim every id: Text { id == player_id or @has_calls_of(old self, id) }
  claim if succeeds { @has_answered(old self, player_id, held, status) }
  claim succeeds == every each in held {
    (old self).call_to_answer(viewer, each.service_id, player_id, now) succeeds
  }

  for done, each in held {
    invariant @has_setup_of(old self) and @latest_turn == old @latest_turn
    invariant every id: Text { id == player_id or @has_calls_of(old self, id) }
    invariant @has_answered(old self, player_id, held[..done], status)
    invariant every earlier in held[..done] {
      (old self).call_to_answer(viewer, earlier.service_id, player_id, now) succeeds
    }

    made = @call_to_answer(viewer, each.service_id, player_id, now)
    @calls.put((each.service_id, player_id), Call { ..made, status })
  }
}

// Each seat that the player has a call for, with those of the services at which they do.
fn State.seats_held(self, player_id: Str, occasions: Occasions) -> List<Offer> {
  claim every each in result {
    each.is_among(occasions) and @is_held_by(each, player_id, occasions)
  }

  claim are_different_offers(result)
  claim every each in occasions {
    @calls.row((each.service_id, player_id)) is none
      or result.any(offered => @holds(player_id, each.service_id, offered))
  }

  seats = offer.in_order(occasions.filter_map(each => @seat_held(each.service_id, player_id)))
  seats.map(((seat_number, wanted)) => Offer {
    seat_number,
    seat: wanted,
    gap: occasions.filter(each => {
      @seat_held(each.service_id, player_id) is some((number, held))
        and number == seat_number
        and held == wanted
    }),
  })
}

fn State.seat_held(self, service_id: Str, player_id: Str) -> (Int, Seat)? {
  made = try @calls.get((service_id, player_id))
  (made.seat_number, made.seat)
}

// Records that a substitute has said yes to the whole of a seat's gap.
pub fn State.book_programme_substitute(
  edit self,
  id: Str,
  seat_number: Int,
  player_id: Str,
  now: Moment,
) {
  claim if succeeds {
    any remaining: Occasions, offered: Offer {
      (old self).are_remaining(remaining, id, now)
        and offered.seat_number == seat_number
        and not offered.gap.is_empty()
        and (old self).is_whole_gap(offered, remaining)
        and @has_booked_substitute(old self, player_id, offered)
    }
  }

  claim if succeeds {
    every service_id: Text {
      identical(@calls.row((service_id, player_id)), (old @calls).row((service_id, player_id)))
        or (@calls.row((service_id, player_id)) is some(made)
          and (old self).is_open_to(service_id, made))
    }
  }

  claim if succeeds { @adds_no_clash(old self, player_id) }

  offered = @programme_gap(id, seat_number, now)
  details = @player_to_book(player_id)
  if offered.gap.is_empty() { fail seat_taken() }
  @give_to_substitute(player_id, details, offered)
}

fn State.programme_gap(self, id: Str, seat_number: Int, now: Moment) -> Offer {
  remaining = @remaining(id, now)
  @gap_in(remaining, seat_number, @seat_in(remaining, seat_number))
}

fn State.seat_in(self, occasions: [Occasion], seat_number: Int) -> Seat {
  error.found(occasions.filter_map(each => @seats.get((each.service_id, seat_number))).first())
}

// Those of a programme's services that haven't begun. It fails if there are none.
fn State.remaining(self, programme_id: Str, now: Moment) -> Occasions {
  claim succeeds == any service_id: Text { @is_remaining(programme_id, service_id, now) }
  claim if succeeds { @are_remaining(result, programme_id, now) }

  services = @services_in(programme_id)
  if services.is_empty() { fail error.not_found() }

  upcoming = services.filter(((_, each)) => not each.slot.has_begun(now))
  if upcoming.is_empty() {
    fail error.conflict("all of its services have begun", code: "begun")
  }

  Occasions.of(upcoming.map(((service_id, each)) => Occasion { service_id, slot: each.slot }))
    else panic("services that overlap aren't put in one programme")
}

// A programme's services, in order of time. There are none if the id is unknown.
fn State.services_in(self, programme_id: Str) -> List<(Text, Service)> {
  claim every (service_id, found) in result {
    @services.row(service_id) == found and found.programme is some(id) and id == programme_id
  }

  claim every service_id: Text {
    if @services.row(service_id) is some(found)
        and found.programme is some(id)
        and id == programme_id {
      result.has((service_id, found))
    }
  }

  claim every later in 0..result.size, earlier in 0..later {
    result[earlier].0 != result[later].0
      and result[earlier].1.slot.starts <= result[later].1.slot.starts
  }

  @services
    .all_with_key(it => it.programme, programme_id)
    .to_list()
    .sorted_by(((_, each)) => each.slot.starts)
}
