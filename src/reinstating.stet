// How a manager books a member outside the rotation.
part of state

// Books a member who has declined this service into any of its empty seats. Once it has begun, one
// who wasn't called may step in too. A declined call is replaced, so either way they have one call,
// one turn and one fee at most.
pub fn State.reinstate(edit self, service_id: Str, seat_number: Int, player_id: Str, now: Moment) {
  claim succeeds == (old self).could_reinstate(service_id, seat_number, player_id, now)
  claim if succeeds {
    @calls.row((service_id, player_id)) is some(made)
      and made.status is :accepted
      and made.seat_number == seat_number
      and @seats.row((service_id, seat_number)) == made.seat
  }

  claim @has_setup_of(old self) and every key: (Text, Text) {
    (succeeds and key == (service_id, player_id))
      or identical(@calls.row(key), (old @calls).row(key))
  }

  // Someone who steps in goes to the back of the queue. Nobody else gains or loses a place in it.
  claim if @new_call(old self, service_id, player_id) is some(made) {
    made.turn == @latest_turn and @latest_turn == old @latest_turn + 1
  } else {
    @latest_turn == old @latest_turn
  }

  claim every id: Text {
    if @new_call(old self, service_id, id) is none { @last_turn(id) == (old self).last_turn(id) }
  }

  (when, wanted, details) = @empty_seat_for(service_id, seat_number, player_id)
  earlier = @calls.get((service_id, player_id))
  is_eligible = if earlier is some(made) { not made.is_booked() } else { when.has_begun(now) }
  if details.role is not :member or not is_eligible {
    fail error.conflict("they aren't a member who has declined this service", code: "not_declined")
  }

  if not fits(details, wanted) {
    fail error.conflict(
      "they aren't in the seat's section, or don't play all of its instruments",
      code: "unqualified",
    )
  }

  gap = [Occasion { service_id, slot: when }]
  if @room_refusal(player_id, details, gap) is some(refusal) { fail refusal }

  if earlier is none { @latest_turn += 1 }
  @calls.put((service_id, player_id), Call {
    seat_number,
    seat: wanted,
    slot: when,
    status: :accepted,
    turn: earlier?.turn else @latest_turn,
  })
}
