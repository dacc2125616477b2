// A service's roster, worked out from its stored seats and calls.
part of state

// A substitute is shown only their own chair, since the others are other people's engagements.
pub fn State.roster(self, viewer: Viewer, service_id: Str) -> Roster? {
  claim (result is none) == (@service(viewer, service_id) is none)
  claim if result is some(shown) {
    if viewer.standing is :substitute {
      @is_own_part_of_roster(shown, service_id, viewer.id)
    } else {
      @is_roster_of(shown, service_id)
    }
  }

  _ = try @service(viewer, service_id)
  whole = @roster_of(service_id)
  if viewer.standing is :substitute { whole.only_chair_of(viewer.id) } else { whole }
}

pub fn State.whole_roster(self, _manager: Staff<Text>, service_id: Str) -> Roster {
  claim @is_roster_of(result, service_id)

  @roster_of(service_id)
}

fn State.roster_of(self, service_id: Str) -> Roster {
  claim @is_roster_of(result, service_id)

  roster.arrange(@seats_of(service_id), @occupants(service_id))
}

fn State.occupants(self, service_id: Str) -> List<Occupant> {
  claim roster.are_different_people(result)
  claim every who in result {
    @booking(service_id, who.id) == who.call and @players.row(who.id) == who.player
  }

  claim every id: Text {
    @booking(service_id, id) is none or result.any(who => who.id == id)
  }

  booked = @calls.all().under(service_id).to_list().filter(((_, made)) => made.is_booked())
  prove every (key, made) in booked { key.0 == service_id and @booking(service_id, key.1) == made }
  prove every id: Text {
    @booking(service_id, id) is none or booked.any(row => row.0.1 == id)
  }

  booked.map((((_, id), made)) => @occupant(id, made))
}

fn State.occupant(self, id: Str, made: Call) -> Occupant {
  claim result.id == id and result.call == made and @players.row(id) == result.player

  Occupant { id, player: @players.get(id) else panic("no player is ever removed"), call: made }
}

// Everyone who's booked sits once, in ranked order, and the other seats are listed as empty.
spec fn State.is_roster_of(self, shown: Roster, service_id: Str) -> Bool {
  sections_differ = every later in 0..shown.sections.size, earlier in 0..later {
    shown.sections[earlier].section != shown.sections[later].section
  }

  chairs_are_true = every each in shown.sections {
    roster.is_in_ranked_order(each.chairs)
      and roster.has_nobody_twice(each.chairs)
      and every chair in each.chairs { @is_true_chair(chair, service_id, each.section) }
  }

  nobody_is_missing = every id: Text { @is_seated_if_booked(shown, service_id, id) }
  empty_seats_are_true = every each in shown.empty_seats {
    @seats.row((service_id, each.seat)) == each.part.value
      and not @is_occupied(service_id, each.seat)
  }

  none_is_hidden = every number: Int {
    @seats.row((service_id, number)) is none
      or @is_occupied(service_id, number)
      or shown.empty_seats.any(each => each.seat == number)
  }

  sections_differ
    and chairs_are_true
    and nobody_is_missing
    and empty_seats_are_true
    and none_is_hidden
}

// It has the player's own chair, and no other chair, section or empty seat.
pub spec fn State.is_own_part_of_roster(
  self,
  shown: Roster,
  service_id: Str,
  player_id: Str,
) -> Bool {
  shown.empty_seats.is_empty()
    and @is_seated_if_booked(shown, service_id, player_id)
    and every each in shown.sections {
      not each.chairs.is_empty() and every chair in each.chairs {
        chair.player == player_id and @is_true_chair(chair, service_id, each.section)
      }
    }
}

// All but its number comes from its player's own row and their own booking.
spec fn State.is_true_chair(self, chair: Chair, service_id: Str, section: Str) -> Bool {
  @booking(service_id, chair.player) is some(made)
    and @players.row(chair.player) is some(details)
    and chair.shows(Occupant { id: chair.player, player: details, call: made })
    and made.seat.section == section
}

// In a valid state, every booking has its seat.
spec fn State.is_seated_if_booked(self, shown: Roster, service_id: Str, player_id: Str) -> Bool {
  if @booking(service_id, player_id) is some(made)
      and @seats.row((service_id, made.seat_number)) == made.seat {
    shown.sections.any(each => each.chairs.any(chair => chair.player == player_id))
  } else {
    true
  }
}
