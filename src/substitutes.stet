// How a manager fills an empty seat by phone: whom to ring, and booking the one who says yes.
part of state

// The substitutes who could take a seat, in the order to phone them.
pub fn State.substitutes_for(
  self,
  manager: Staff<Text>,
  service_id: Str,
  seat_number: Int,
) -> List<(Text, Player)> {
  @phone_list(manager, @offer_at(service_id, seat_number))
}

// The same, for the whole of a seat's gap in a programme.
pub fn State.programme_substitutes(
  self,
  manager: Staff<Text>,
  id: Str,
  seat_number: Int,
  now: Moment,
) -> List<(Text, Player)> {
  offered = @programme_gap(id, seat_number, now)
  if offered.gap.is_empty() { fail seat_taken() }
  @phone_list(manager, offered)
}

fn State.phone_list(self, manager: Staff<Text>, offered: Offer) -> List<(Text, Player)> {
  @all_players(manager)
    .filter(((id, details)) => @substitute_refusal(id, details, offered) is none)
    .sorted_by(((_, details)) => (details.section != offered.seat.section, details.rank))
}

// Records that a substitute has said yes on the phone. That may be after the service has begun.
pub fn State.book_substitute(edit self, service_id: Str, seat_number: Int, player_id: Str) {
  claim succeeds == (old self).could_book_substitute(service_id, seat_number, player_id)
  claim if succeeds {
    @calls.row((service_id, player_id)) is some(made)
      and made.status is :accepted
      and made.seat_number == seat_number
  }

  (offered, details) = @empty_seat_for(service_id, seat_number, player_id)
  @give_to_substitute(player_id, details, offered)
}

// Records that a substitute has said yes to the whole of a seat's gap.
pub fn State.book_programme_substitute(
  edit self,
  id: Str,
  seat_number: Int,
  player_id: Str,
  now: Moment,
) {
  claim if succeeds {
    any remaining: Occasions, offered: Offer {
      (old self).are_remaining(remaining, id, now)
        and offered.seat_number == seat_number
        and not offered.gap.is_empty()
        and (old self).is_whole_gap(offered, remaining)
        and @has_booked_substitute(old self, player_id, offered)
    }
  }

  claim if succeeds {
    every service_id: Text {
      identical(@calls.row((service_id, player_id)), (old @calls).row((service_id, player_id)))
        or (@calls.row((service_id, player_id)) is some(made)
          and (old self).is_open_to(service_id, made))
    }
  }

  claim if succeeds { @adds_no_clash(old self, player_id) }

  offered = @programme_gap(id, seat_number, now)
  details = @player_to_book(player_id)
  if offered.gap.is_empty() { fail seat_taken() }
  @give_to_substitute(player_id, details, offered)
}

fn State.programme_gap(self, id: Str, seat_number: Int, now: Moment) -> Offer {
  remaining = @remaining(id, now)
  @gap_in(remaining, seat_number, @seat_in(remaining, seat_number))
}

fn State.give_to_substitute(edit self, player_id: Str, details: Player, offered: Offer) {
  claim succeeds
    == (details.role is :substitute
      and offered.seat.is_playable_by(details)
      and (old self).has_room_for(player_id, details, offered.gap))
  claim if succeeds { @has_booked_substitute(old self, player_id, offered) }
  claim if succeeds { @adds_no_clash(old self, player_id) }

  if @substitute_refusal(player_id, details, offered) is some(refusal) { fail refusal }

  @latest_turn += 1
  @book(player_id, offered, :accepted, @latest_turn)
}

// A substitute may play in any section, as a violinist does with the firsts or the seconds. Someone
// who already has a seat at this service is busy.
fn State.substitute_refusal(self, id: Str, details: Player, offered: Offer) -> error.Error? {
  if details.role is not :substitute {
    return error.conflict("members are called by the rotation", code: "not_a_substitute")
  }

  if not offered.seat.is_playable_by(details) {
    return error.conflict("they don't play all of the seat's instruments", code: "unqualified")
  }

  @room_refusal(id, details, offered.gap)
}

// ## Terms for the claims above

// The seat is empty, and this is a substitute who can play it and has room for the service.
spec fn State.could_book_substitute(
  self,
  service_id: Str,
  seat_number: Int,
  player_id: Str,
) -> Bool {
  @services.row(service_id) is some(found)
    and @seats.row((service_id, seat_number)) is some(wanted)
    and not @is_occupied(service_id, seat_number)
    and @players.row(player_id) is some(details)
    and details.role is :substitute
    and wanted.is_playable_by(details)
    and @has_room_for(player_id, details, alone(service_id, found.slot))
}

// The player has accepted the whole of this offer, and nothing else has changed.
spec fn State.has_booked_substitute(self, was: State, player_id: Str, offered: Offer) -> Bool {
  @has_setup_of(was)
    and @latest_turn == was.latest_turn + 1
    and @has_given(was, player_id, offered, :accepted, @latest_turn)
    and every id: Text { id == player_id or @has_calls_of(was, id) }
}
