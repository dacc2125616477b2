// How a manager books a member outside the rotation.
part of state

// Books a member who has declined this service into any of its empty seats. Once it has begun, one
// who wasn't called may step in too. A declined call is replaced, so either way they have one call,
// one turn and one fee at most.
pub fn State.reinstate(edit self, service_id: Str, seat_number: Int, player_id: Str, now: Moment) {
  claim succeeds == (old self).could_reinstate(service_id, seat_number, player_id, now)
  claim if succeeds {
    @calls.row((service_id, player_id)) is some(made)
      and made.status is :accepted
      and made.seat_number == seat_number
      and @seats.row((service_id, seat_number)) == made.seat
  }

  claim @has_setup_of(old self) and every key: (Text, Text) {
    (succeeds and key == (service_id, player_id))
      or identical(@calls.row(key), (old @calls).row(key))
  }

  // Someone who steps in goes to the back of the queue. Nobody else gains or loses a place in it.
  claim if @new_call(old self, service_id, player_id) is some(made) {
    made.turn == @latest_turn and @latest_turn == old @latest_turn + 1
  } else {
    @latest_turn == old @latest_turn
  }

  claim every id: Text {
    if @new_call(old self, service_id, id) is none { @last_turn(id) == (old self).last_turn(id) }
  }

  (offered, details) = @empty_seat_for(service_id, seat_number, player_id)
  if details.role is not :member { fail not_declined() }

  match @calls.get((service_id, player_id)) {
    some(made) if not made.is_booked() => @give_to_member(player_id, details, offered, made.turn)
    none if offered.has_begun(now) => @step_in(player_id, details, offered)
    else => fail not_declined()
  }
}

fn not_declined() -> error.Error {
  error.conflict("they aren't a member who has declined this service", code: "not_declined")
}

// Someone who had no call takes a new turn.
fn State.step_in(edit self, player_id: Str, details: Player, offered: Offer) {
  @give_to_member(player_id, details, offered, @latest_turn + 1)
  @latest_turn += 1
}

fn State.give_to_member(edit self, player_id: Str, details: Player, offered: Offer, turn: Int) {
  if not fits(details, offered.seat) {
    fail error.conflict(
      "they aren't in the seat's section, or don't play all of its instruments",
      code: "unqualified",
    )
  }

  if @room_refusal(player_id, details, offered.gap) is some(refusal) { fail refusal }

  @book(player_id, offered, :accepted, turn)
}

// ## Terms for the claims above

// The seat is empty, and this is a member who isn't booked at the service, fits the seat and has
// room. Until the service begins, they also have to have declined it.
spec fn State.could_reinstate(
  self,
  service_id: Str,
  seat_number: Int,
  player_id: Str,
  now: Moment,
) -> Bool {
  @services.row(service_id) is some(found)
    and @seats.row((service_id, seat_number)) is some(wanted)
    and not @is_occupied(service_id, seat_number)
    and @players.row(player_id) is some(details)
    and details.role is :member
    and @booking(service_id, player_id) is none
    and (found.slot.starts <= now or @calls.row((service_id, player_id)) is not none)
    and fits(details, wanted)
    and @has_room_for(player_id, details, alone(service_id, found.slot))
}
