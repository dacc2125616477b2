// How a service is corrected or moved.
part of state

// It fails if the service is unknown or has begun, so those come ahead of any fault in the edit.
pub fn State.service_to_edit(self, _manager: Staff<Text>, id: Str, now: Moment) -> Service {
  @upcoming_service(id, now)
}

// Gives the service the title, kind, venue and time of `new`, and returns it as it now is.
pub fn State.edit_service(edit self, id: Str, new: Service, now: Moment) -> Service {
  current = @upcoming_service(id, now)
  check_in_future(new.slot, now)
  if new.slot != current.slot {
    if current.programme is some(programme_id) { @check_programme_room(programme_id, id, new.slot) }
    @check_players_room(id, new.slot)
    @move_calls(id, new.slot)
  }

  edited = Service { ..new, seats_added: current.seats_added, programme: current.programme }
  @services.put(id, edited)
  edited
}

// One player has to be able to play all of a programme.
fn State.check_programme_room(self, programme_id: Str, service_id: Str, when: Slot) {
  if @services_in(programme_id)
      .any(((id, other)) => id != service_id and other.slot.overlaps(when)) {
    fail error.conflict("it would overlap another service in its programme", code: "overlap")
  }
}

// Everyone who's booked goes with the service, so they all need room for its new time.
fn State.check_players_room(self, service_id: Str, when: Slot) {
  booked = @occupants(service_id)
  if booked.first_where(who => @has_clash(service_id, who.id, when)) is some(who) {
    fail error.conflict(
      "the player in seat {who.call.seat_number} is booked at that time",
      code: "busy",
    )
  }

  // A move within the week adds nothing to it, so a cap that's been lowered doesn't stop one.
  week = when.week()
  for who in booked {
    if who.call.slot.week() != week and @left_in_cap(who.id, who.player, week) == 0 {
      fail error.conflict(
        "the player in seat {who.call.seat_number} has reached their cap for that week",
        code: "at_weekly_cap",
      )
    }
  }
}

// Declined calls move too, since a player's list goes by each call's own copy of the time.
fn State.move_calls(edit self, service_id: Str, when: Slot) {
  for key in @calls.keys_in(:under(service_id)) { _ = @calls.update(key, made => made.slot = when) }
}
