// What the ways of booking a player share: the checks on a manager's choice, and writing the calls.
part of state

// Looks up a seat and the player whom a manager wants in it, and fails if somebody holds it.
fn State.empty_seat_for(
  self,
  service_id: Str,
  seat_number: Int,
  player_id: Str,
) -> (Offer, Player) {
  offered = @offer_at(service_id, seat_number)
  details = @player_to_book(player_id)
  if @is_taken(service_id, seat_number) { fail seat_taken() }
  (offered, details)
}

fn State.player_to_book(self, id: Str) -> Player {
  @players.get(id) else fail error.with_field(error.bad_request("there's no such player"), "player")
}

fn seat_taken() -> error.Error { error.conflict("the seat is taken", code: "seat_taken") }

fn State.room_refusal(self, id: Str, details: Player, gap: [Occasion]) -> error.Error? {
  claim (result is none) == @has_room_for(id, details, gap)

  if gap.any(each => @is_busy(id, each.slot)) {
    return error.conflict("they're booked at that time", code: "busy")
  }

  for each in gap {
    week = each.slot.week()
    if offer.count_in_week(gap, week) > @left_in_cap(id, details, week) {
      return error.conflict("they've reached their weekly cap", code: "at_weekly_cap")
    }
  }

  none
}

// The calls share one turn, however many there are.
fn State.book(edit self, player_id: Str, offered: Offer, status: Status, turn: Int) {
  claim @has_given(old self, player_id, offered, status, turn)
  claim every id: Text { id == player_id or @has_calls_of(old self, id) }
  claim @has_setup_of(old self) and @latest_turn == old @latest_turn

  Offer { seat_number, seat: wanted, gap } = offered
  for done, each in gap {
    invariant @has_setup_of(old self) and @latest_turn == old @latest_turn
    invariant every id: Text { id == player_id or @has_calls_of(old self, id) }
    invariant every at in 0..done {
      @calls.row((gap[at].service_id, player_id))
        == Call { seat_number, seat: wanted, slot: gap[at].slot, status, turn }
    }

    invariant every service_id: Text {
      gap[..done].any(earlier => earlier.service_id == service_id)
        or identical(@calls.row((service_id, player_id)), (old @calls).row((service_id, player_id)))
    }

    invariant every week: Int {
      @workload(player_id, week)
        <= (old self).workload(player_id, week) + share_of_week(gap[..done], week)
    }

    @calls.put((each.service_id, player_id), Call {
      seat_number,
      seat: wanted,
      slot: each.slot,
      status,
      turn,
    })
  }
}
