// Steps in the proofs about a run of the rotation. None of this is built.
part of state

// The numbers that the matching compares say the same as the stored rows do.
proof fn room_meets_demand(
  state: State,
  who: Candidate,
  offered: Offer,
  wanted: Vacancy,
  occasions: [Occasion],
) {
  require state.is_true_candidate(who, occasions)
  require offered.is_among(occasions), offered.is_described_by(wanted, occasions)
  claim state.could_take(who.id, offered) == (who.player.role is :member and can_take(who, wanted))
}

spec fn State.has_followed(self, was: State, offers: [Offer], plan: rotation.Plan) -> Bool {
  was.is_fair_plan(plan, offers)
    and (every each in offers { not each.gap.is_empty() })
    and @has_saved(was, offers, plan, plan.holders.size)
    and @latest_turn == was.latest_turn + plan.queue.size
}

proof fn saved_calls_are_whole(now: State, was: State, offers: [Offer], plan: rotation.Plan) {
  require now.has_followed(was, offers, plan)
  claim every at in 0..offers.size {
    if plan.holder_of(at) is some(chosen) { now.has_called(was, chosen.id, offers[at]) }
  }

  claim every id: Text {
    now.has_calls_of(was, id) or any each in offers { now.has_called(was, id, each) }
  }
}

proof fn whole_calls_are_sound(now: State, was: State, offers: [Offer]) {
  require now.has_setup_of(was), now.latest_turn >= was.latest_turn
  require every id: Text {
    now.has_calls_of(was, id) or any each in offers { now.has_called(was, id, each) }
  }

  claim every service_id: Text, id: Text {
    if now.new_call(was, service_id, id) is some(made) {
      any each in offers {
        each.is_met_by(service_id, made) and now.has_called(was, id, each)
      }
    }
  }

  claim now.adds_only_sound_calls(was)

  prove every id: Text { now.adds_no_clash(was, id) } by {
    if offers.first_where(each => now.has_called(was, id, each)) is some(offered) {
      if now.calls.row((offered.gap[0].service_id, id)) is some(made) {
        gap_adds_no_clash(now, was, id, offered, :called, made.turn)
      }
    }
  }
}

proof fn gap_adds_no_clash(
  now: State,
  was: State,
  id: Str,
  offered: Offer,
  status: Status,
  turn: Int,
) {
  require now.has_given(was, id, offered, status, turn)
  require every each in offered.gap { was.is_free(id, each.slot) }
  claim now.adds_no_clash(was, id)
}

proof fn saved_calls_are_in_turn(now: State, was: State, offers: [Offer], plan: rotation.Plan) {
  require now.has_followed(was, offers, plan)
  claim every each in offers { now.is_given_in_turn(was, each) }

  saved_calls_are_whole(now, was, offers, plan)
}

proof fn saved_calls_are_planned(now: State, was: State, offers: [Offer], plan: rotation.Plan) {
  require now.has_followed(was, offers, plan)
  claim every service_id: Text, id: Text {
    if now.new_call(was, service_id, id) is some(made) {
      any at in 0..offers.size {
        plan.holders[at] is some(place)
          and plan.queue.get(place)?.id == id
          and made.turn == was.latest_turn + 1 + place
          and offers[at].is_met_by(service_id, made)
      }
    }
  }
}

proof fn saved_calls_keep_their_order(
  now: State,
  was: State,
  offers: [Offer],
  plan: rotation.Plan,
) {
  require now.has_followed(was, offers, plan)
  claim every first: (Text, Text), second: (Text, Text) {
    if now.new_call(was, first.0, first.1) is some(a)
        and now.new_call(was, second.0, second.1) is some(b)
        and first.1 != second.1 {
      a.turn != b.turn and (a.turn > b.turn or was.may_go_before(first.1, second.1))
    }
  }
}

proof fn saved_calls_share_no_seat(now: State, was: State, offers: [Offer], plan: rotation.Plan) {
  require now.has_followed(was, offers, plan)
  claim if are_different_offers(offers) {
    every service_id: Text { now.new_calls_share_no_seat(was, service_id) }
  }

  saved_calls_are_planned(now, was, offers, plan)
}

proof fn nobody_fits_what_is_left(now: State, was: State, service_id: Text, when: Slot) {
  spec gap = alone(service_id, when)

  require now.has_rotated(was, gap), now.adds_only_sound_calls(was)

  claim every seat_number: Int, id: Text {
    if now.seats.row((service_id, seat_number)) is some(wanted)
        and not now.is_occupied(service_id, seat_number) {
      not now.could_take(id, Offer { seat_number, seat: wanted, gap })
    }
  }

  prove every offered: Offer {
    if was.is_whole_gap(offered, gap) and not offered.gap.is_empty() { offered.gap == gap }
  }

  prove every id: Text {
    now.calls.row((service_id, id)) is not none or now.has_calls_of(was, id)
  }

  prove every offered: Offer, id: Text {
    if offered.gap == gap and now.could_take(id, offered) { was.could_take(id, offered) }
  }

  prove every offered: Offer, id: Text {
    if offered.gap == gap and now.is_given_in_turn(was, offered) and now.could_take(id, offered) {
      now.is_occupied(service_id, offered.seat_number)
    }
  }
}

// `between` is the state after the player has declined, and before anyone else is called.
proof fn decline_is_passed_on(
  now: State,
  between: State,
  was: State,
  player_id: Text,
  held: [Occasion],
  offers: [Offer],
) {
  require between.has_setup_of(was), between.latest_turn == was.latest_turn
  require every id: Text { id == player_id or between.has_calls_of(was, id) }
  require between.has_answered(was, player_id, held, :declined)
  require every each in offers {
    each.is_among(held) and was.is_held_by(each, player_id, held)
  }

  require every each in held {
    offers.any(offered => was.holds(player_id, each.service_id, offered))
  }

  require every id: Text {
    now.has_calls_of(between, id) or any each in offers { now.has_called(between, id, each) }
  }

  require every each in offers { now.is_given_in_turn(between, each) }
  claim now.has_answered(was, player_id, held, :declined)
  claim now.has_passed_on(was, player_id, held)

  prove every each in offers {
    not between.could_take(player_id, each) and not was.could_take(player_id, each)
  }

  prove now.has_calls_of(between, player_id)
  prove every id: Text {
    id == player_id or between.last_turn(id) == was.last_turn(id)
  }

  prove every each in offers {
    every id: Text { between.could_take(id, each) == was.could_take(id, each) }
  }

  prove every id: Text {
    id == player_id or now.has_calls_of(between, id) == now.has_calls_of(was, id)
  }

  prove every each in offers {
    every id: Text {
      if now.has_called(between, id, each) { now.has_called(was, id, each) }
    }
  }

  prove every each in offers { now.is_given_in_turn(was, each) }
}

proof fn decline_frees_the_seats(
  now: State,
  between: State,
  was: State,
  player_id: Text,
  held: [Occasion],
  offers: [Offer],
) {
  require every id: Text { id == player_id or between.has_calls_of(was, id) }
  require between.has_answered(was, player_id, held, :declined)
  require now.has_answered(was, player_id, held, :declined)
  require every each in held {
    was.booking(each.service_id, player_id) is not none
      and was.services.row(each.service_id)?.slot == each.slot
  }

  require every each in offers { was.is_held_by(each, player_id, held) }
  require every service_id: Text { now.new_calls_share_no_seat(between, service_id) }
  require every service_id: Text, id: Text {
    if now.new_call(between, service_id, id) is some(made) {
      any each in offers { each.is_met_by(service_id, made) }
    }
  }

  claim now.fills_only_seats_of(was, player_id)

  prove every service_id: Text, id: Text {
    identical(now.new_call(was, service_id, id), now.new_call(between, service_id, id))
  }
}
