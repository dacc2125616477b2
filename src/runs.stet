// A run of the rotation: which seats it offers, and the calls that it saves.
part of state

// Calls members to whichever of the service's seats are empty.
pub fn State.rotate(edit self, service_id: Str, now: Moment) {
  claim succeeds == (@services.row(service_id) is some(found) and now < found.slot.starts)
  claim if fails { identical(self, old self) }
  claim if succeeds and @services.row(service_id) is some(found) {
    @has_rotated(old self, alone(service_id, found.slot))
  }

  claim @adds_only_sound_calls(old self) and @only_adds_calls(old self, service_id)
  claim @new_calls_share_no_seat(old self, service_id)
  claim every id: Text {
    if @new_call(old self, service_id, id) is some(made) { (old self).is_open_to(service_id, made) }
  }

  // So nobody fits a seat that it leaves empty.
  claim if succeeds and @services.row(service_id) is some(found) {
    every seat_number: Int, id: Text {
      if @seats.row((service_id, seat_number)) is some(wanted)
          and not @is_occupied(service_id, seat_number) {
        not @could_take(id, Offer { seat_number, seat: wanted, gap: alone(service_id, found.slot) })
      }
    }
  }

  when = @upcoming_service(service_id, now).slot
  spec was = self
  @fill_gaps(offer.one_service(service_id, when))
  proof nobody_fits_what_is_left(self, was, service_id, when)
}

// Offers each seat's whole gap to one member.
pub fn State.rotate_programme(edit self, id: Str, now: Moment) {
  claim succeeds == any service_id: Text { (old self).is_remaining(id, service_id, now) }
  claim if succeeds {
    any remaining: Occasions {
      (old self).are_remaining(remaining, id, now) and @has_rotated(old self, remaining)
    }
  }

  claim @adds_only_sound_calls(old self)
  claim every service_id: Text { @new_calls_share_no_seat(old self, service_id) }
  claim every service_id: Text, player_id: Text {
    if @new_call(old self, service_id, player_id) is some(made) {
      (old self).is_open_to(service_id, made)
    }
  }

  @fill_gaps(@remaining(id, now))
}

// Runs the rotation for each seat that's empty at any of these services.
fn State.fill_gaps(edit self, occasions: Occasions) {
  claim @adds_only_sound_calls(old self)
  claim every service_id: Text { @new_calls_share_no_seat(old self, service_id) }
  claim every service_id: Text, id: Text {
    if @new_call(old self, service_id, id) is some(made) {
      occasions.has(Occasion { service_id, slot: made.slot })
        and (old self).is_empty_seat(service_id, made.seat_number, made.seat)
    }
  }

  claim @has_rotated(old self, occasions)

  @call_members(occasions, @gaps(occasions))
}

fn State.gaps(self, occasions: Occasions) -> List<Offer> {
  claim every each in result { not each.gap.is_empty() and @is_whole_gap(each, occasions) }
  claim are_different_offers(result)
  claim every each in occasions {
    every number: Int {
      if @seats.row((each.service_id, number)) is some(wanted)
          and not @is_occupied(each.service_id, number) {
        result.any(offered => offered.seat_number == number and offered.seat == wanted)
      }
    }
  }

  seats = offer.in_order(@seats_at(occasions))
  offers = seats.map(((number, wanted)) => @gap_in(occasions, number, wanted))
  prove every (number, wanted) in seats {
    offers.any(each => each.seat_number == number and each.seat == wanted)
  }

  prove every offered in offers { @is_whole_gap(offered, occasions) }
  prove every each in occasions {
    every number: Int {
      if @seats.row((each.service_id, number)) is some(wanted)
          and not @is_occupied(each.service_id, number) {
        offers.any(
          offered => offered.seat_number == number
            and offered.seat == wanted
            and not offered.gap.is_empty()
        )
      }
    }
  } by {
    if @seats.row((each.service_id, number)) is some(wanted) {
      prove seats.has((number, wanted))
      if seats.find((number, wanted)) is some(at) { prove offers[at].gap.has(each) }
    }
  }

  offers.filter(each => not each.gap.is_empty())
}

fn State.seats_at(self, occasions: [Occasion]) -> List<(Int, Seat)> {
  claim every each in occasions {
    every number: Int {
      if @seats.row((each.service_id, number)) is some(wanted) { result.has((number, wanted)) }
    }
  }

  var seats = List<(Int, Seat)>()
  for each in occasions { seats.append(@seats_of(each.service_id)) }
  seats
}

// The seat, with those of the services at which it's empty.
fn State.gap_in(self, occasions: Occasions, seat_number: Int, wanted: Seat) -> Offer {
  claim result.seat_number == seat_number and result.seat == wanted
  claim @is_whole_gap(result, occasions)

  gap = occasions.filter(each => {
    @seats.get((each.service_id, seat_number)) == wanted
      and not @is_taken(each.service_id, seat_number)
  })

  Offer { seat_number, seat: wanted, gap }
}

// One run of the rotation.
fn State.call_members(edit self, occasions: [Occasion], offers: [Offer]) {
  proved require every each in offers { each.is_among(occasions) }
  claim @adds_only_sound_calls(old self)
  claim every service_id: Text, id: Text {
    if @new_call(old self, service_id, id) is some(made) {
      any each in offers {
        each.is_met_by(service_id, made) and @has_called(old self, id, each)
      }
    }
  }

  // Each player is given the whole of one offer, or nothing.
  claim every id: Text {
    @has_calls_of(old self, id) or any each in offers { @has_called(old self, id, each) }
  }

  // Those who are called together go to the back of the queue in the order that they stood in.
  claim every first: (Text, Text), second: (Text, Text) {
    if @new_call(old self, first.0, first.1) is some(a)
        and @new_call(old self, second.0, second.1) is some(b)
        and first.1 != second.1 {
      a.turn != b.turn and (a.turn > b.turn or (old self).may_go_before(first.1, second.1))
    }
  }

  claim if are_different_offers(offers) {
    every service_id: Text { @new_calls_share_no_seat(old self, service_id) }
  }

  claim every each in offers { @is_given_in_turn(old self, each) }

  made = @plan_run(occasions, offers)
  spec was = self
  @save_calls(offers, made)
  proof {
    // Each player's calls are one whole offer, which is why they're sound.
    saved_calls_are_whole(self, was, offers, made)
    whole_calls_are_sound(self, was, offers)
    saved_calls_are_in_turn(self, was, offers, made)
    saved_calls_keep_their_order(self, was, offers, made)
    saved_calls_share_no_seat(self, was, offers, made)
  }
}

fn State.save_calls(edit self, offers: [Offer], plan: rotation.Plan) {
  proved require plan.gives_nobody_two_seats()
  claim @has_saved(old self, offers, plan, plan.holders.size)
  claim @latest_turn == old @latest_turn + plan.queue.size

  for at, holder in plan.holders {
    invariant @has_saved(old self, offers, plan, at)

    place = holder else continue
    @book(plan.queue[place].id, offers[at], :called, @latest_turn + 1 + place)
  }

  @latest_turn += plan.queue.size
}

// ## Terms for the claims above

// The new calls are just those that the plan makes for its first `count` offers.
spec fn State.has_saved(
  self,
  was: State,
  offers: [Offer],
  plan: rotation.Plan,
  count: Int,
) -> Bool {
  are_all_saved = every at in 0..count {
    if plan.holders.get(at) is some(some(place)) {
      plan.queue.get(place) is some(chosen)
        and offers.get(at) is some(offered)
        and @has_given(was, chosen.id, offered, :called, was.latest_turn + 1 + place)
    }
  }

  are_all_planned = every id: Text {
    @has_calls_of(was, id) or any at in 0..count { plan.holder_of(at)?.id == id }
  }

  @has_setup_of(was) and are_all_saved and are_all_planned
}
