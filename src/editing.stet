// How a service is corrected or moved.
part of state

// It fails if the service is unknown or has begun, so those come ahead of any fault in the edit.
pub fn State.service_to_edit(self, _manager: Staff<Text>, id: Str, now: Moment) -> Service {
  @upcoming_service(id, now)
}

// Gives the service the title, kind, venue and time of `new`, and returns it as it now is.
pub fn State.edit_service(edit self, id: Str, new: Service, now: Moment) -> Service {
  claim succeeds == (old self).could_edit(id, new.slot, now)
  claim if fails { identical(self, old self) }
  claim if succeeds {
    @services.row(id) == result and @has_edited(old self, id, new)
  }

  // Nobody is taken into a week in which they're then past their cap.
  claim every player_id: Text {
    if succeeds
        and (old self).booking(id, player_id) is some(made)
        and made.slot.week() != new.slot.week()
        and new.slot != (old @services).row(id)?.slot {
      @players.row(player_id) is some(details)
        and @workload(player_id, new.slot.week()) <= details.weekly_cap
    }
  }

  // Nobody gains or loses a place in the rotation.
  claim every player_id: Text { @last_turn(player_id) == (old self).last_turn(player_id) }

  // Nobody loses a fee that they've earned, or is owed one that they weren't a moment ago.
  claim if (old self).has_true_times() {
    every service_id: Text, player_id: Text, period: Period {
      @fee_at(service_id, player_id, :accepted, period, now)
        == (old self).fee_at(service_id, player_id, :accepted, period, now)
    }
  }

  current = @upcoming_service(id, now)
  check_in_future(new.slot, now)
  if new.slot != current.slot {
    if current.programme is some(programme_id) { @check_programme_room(programme_id, id, new.slot) }
    @check_players_room(id, new.slot)
    @move_calls(id, new.slot)
  }

  edited = Service { ..new, seats_added: current.seats_added, programme: current.programme }
  @services.put(id, edited)
  edited
}

// One player has to be able to play all of a programme.
fn State.check_programme_room(self, programme_id: Str, service_id: Str, when: Slot) {
  claim succeeds == @fits_in_programme(programme_id, service_id, when)

  if @services_in(programme_id)
      .any(((id, other)) => id != service_id and other.slot.overlaps(when)) {
    fail error.conflict("it would overlap another service in its programme", code: "overlap")
  }
}

// Everyone who's booked goes with the service, so they all need room for its new time.
fn State.check_players_room(self, service_id: Str, when: Slot) {
  claim succeeds == every player_id: Text { @could_move(service_id, player_id, when) }

  booked = @occupants(service_id)
  if booked.first_where(who => @has_clash(service_id, who.id, when)) is some(who) {
    fail error.conflict(
      "the player in seat {who.call.seat_number} is booked at that time",
      code: "busy",
    )
  }

  // A move within the week adds nothing to it, so a cap that's been lowered doesn't stop one.
  week = when.week()
  for who in booked {
    if who.call.slot.week() != week and @left_in_cap(who.id, who.player, week) == 0 {
      fail error.conflict(
        "the player in seat {who.call.seat_number} has reached their cap for that week",
        code: "at_weekly_cap",
      )
    }
  }
}

// Declined calls move too, since a player's list goes by each call's own copy of the time.
fn State.move_calls(edit self, service_id: Str, when: Slot) {
  claim @has_setup_of(old self) and @latest_turn == old @latest_turn
  claim @has_moved_calls(old self, service_id, when)
  claim every id: Text, week: Int { @workload(id, week) <= (old self).workload(id, week) + 1 }

  keys = @calls.keys_in(:under(service_id))
  prove every key in keys { key.0 == service_id }
  prove every id: Text {
    @calls.row((service_id, id)) is none or keys.has((service_id, id))
  }

  for done, key in keys {
    invariant @has_setup_of(old self) and @latest_turn == old @latest_turn
    invariant every at in 0..done { @has_moved_call(old self, keys[at], when) }
    invariant every at in done..keys.size {
      identical(@calls.row(keys[at]), (old @calls).row(keys[at]))
    }

    invariant every other: (Text, Text) {
      keys.has(other) or identical(@calls.row(other), (old @calls).row(other))
    }

    invariant every id: Text, week: Int {
      @workload(id, week)
        <= (old self).workload(id, week)
          + if @calls.row((service_id, id))?.slot == when { 1 } else { 0 }
    }

    made = @calls.get(key) else panic("its key was just listed")
    @calls.put(key, Call { ..made, slot: when })
  }
}

// ## Terms for the claims above

// It hasn't begun and won't have. If its time changes, its programme and its players all have room.
spec fn State.could_edit(self, service_id: Str, when: Slot, now: Moment) -> Bool {
  found = @services.row(service_id) else return false
  has_room = (if found.programme is some(id) { @fits_in_programme(id, service_id, when) })
    and every player_id: Text { @could_move(service_id, player_id, when) }

  now < found.slot.starts and now < when.starts and (when == found.slot or has_room)
}

// No other service in that programme overlaps this time.
spec fn State.fits_in_programme(self, programme_id: Str, service_id: Str, when: Slot) -> Bool {
  every other_id: Text {
    if @services.row(other_id) is some(other)
        and other.programme is some(id)
        and id == programme_id {
      other_id == service_id or are_apart(other.slot, when)
    }
  }
}

// If the player is booked for this service, they have no other booking at that time, and it's in
// the same week or in one where they're under their cap.
spec fn State.could_move(self, service_id: Str, player_id: Str, when: Slot) -> Bool {
  made = @booking(service_id, player_id) else return true
  is_otherwise_free = every other_id: Text {
    if @booking(other_id, player_id) is some(other) {
      other_id == service_id or are_apart(other.slot, when)
    }
  }

  is_otherwise_free
    and @players.row(player_id) is some(details)
    and (made.slot.week() == when.week() or @workload(player_id, when.week()) < details.weekly_cap)
}

// If there was such a call, it has that time and is otherwise as it was. If not, there's still
// none.
spec fn State.has_moved_call(self, was: State, key: (Text, Text), when: Slot) -> Bool {
  match was.calls.row(key) {
    some(made) => @calls.row(key) == Call { ..made, slot: when }
    none => @calls.row(key) is none
  }
}

spec fn State.has_moved_calls(self, was: State, service_id: Str, when: Slot) -> Bool {
  every key: (Text, Text) {
    if key.0 == service_id {
      @has_moved_call(was, key, when)
    } else {
      identical(@calls.row(key), was.calls.row(key))
    }
  }
}

// The service has the details and time of `new`, and its calls have gone with it. Nothing else has
// changed.
spec fn State.has_edited(self, was: State, service_id: Str, new: Service) -> Bool {
  identical(self, State { ..was, services: @services, calls: @calls })
    and @services.differs_only_at(was.services, service_id)
    and was.services.row(service_id) is some(found)
    and @services.row(service_id)
      == Service { ..found, title: new.title, kind: new.kind, venue: new.venue, slot: new.slot }
    and if new.slot == found.slot {
      identical(@calls, was.calls)
    } else {
      @has_moved_calls(was, service_id, new.slot)
    }
}
