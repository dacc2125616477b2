// The questions that booking asks of the seats, and of the calls' indexes. Their claims tie what an
// index answers to what the rows say.
part of state

// ## Seats

// The seat, as it's offered at just that service, even if it's taken.
fn State.offer_at(self, service_id: Str, seat_number: Int) -> Offer {
  when = error.found(@services.get(service_id)).slot
  wanted = error.found(@seats.get((service_id, seat_number)))
  Offer { seat_number, seat: wanted, gap: offer.one_service(service_id, when) }
}

// A service's seats, with their numbers.
fn State.seats_of(self, service_id: Str) -> List<(Int, Seat)> {
  claim every (number, wanted) in result { @seats.row((service_id, number)) == wanted }
  claim every number: Int {
    if @seats.row((service_id, number)) is some(wanted) { result.has((number, wanted)) }
  }

  claim have_different_numbers(result)

  @seats.all().under(service_id).to_list().map((((_, number), each)) => (number, each))
}

spec fn have_different_numbers(seats: [(Int, Seat)]) -> Bool {
  every later in 0..seats.size, earlier in 0..later { seats[earlier].0 != seats[later].0 }
}

fn State.is_taken(self, service_id: Str, seat_number: Int) -> Bool {
  claim result == @is_occupied(service_id, seat_number)

  @calls.count_by(it => it.seat, (service_id, seat_number)) > 0
}

// ## A player's time

// Whether the player has a booking that overlaps this time.
fn State.is_busy(self, player_id: Str, when: Slot) -> Bool {
  claim result == not @is_free(player_id, when)

  not @bookings_during(player_id, when).is_empty()
}

// Whether the player is booked at that time for any service but this one.
fn State.has_clash(self, service_id: Str, player_id: Str, when: Slot) -> Bool {
  claim result == any other_id: Text {
    other_id != service_id
      and @booking(other_id, player_id) is some(other)
      and not are_apart(other.slot, when)
  }

  @bookings_during(player_id, when).any(((other_id, _)) => other_id != service_id)
}

// The keys of the player's bookings that end after this time starts, and start before it ends. It
// reads no rows, since a programme's rotation asks this of every player for every service.
fn State.bookings_during(self, player_id: Str, when: Slot) -> List<(Text, Text)> {
  claim every key: (Text, Text) {
    result.has(key)
      == (key.1 == player_id
        and @booking(key.0, key.1) is some(made)
        and not are_apart(made.slot, when))
  }

  // Times are whole microseconds, and a booking that ends just as this starts isn't in the way.
  ending = @bookings_ending(player_id, when.starts + 1us, when.ends + slot.longest_service)
  if ending.is_empty() { return [] }

  @calls_starting(player_id, when.starts - slot.longest_service, when.ends)
    .filter(key => ending.has(key))
}

fn State.bookings_ending(
  self,
  player_id: Str,
  from: Moment,
  through: Moment,
) -> List<(Text, Text)> {
  claim every key in result { @calls.row(key) is some(made) and made.is_booked() }
  claim every key in result {
    key.1 == player_id and @calls.row(key) is some(made) and from <= made.slot.ends
  }

  claim every service_id: Text {
    if @calls.row((service_id, player_id)) is some(made)
        and made.is_booked()
        and from <= made.slot.ends <= through {
      result.has((service_id, player_id))
    }
  }

  @calls.all_by(it => it.end).from((player_id, from)).through((player_id, through)).keys()
}

fn State.calls_starting(self, player_id: Str, from: Moment, before: Moment) -> List<(Text, Text)> {
  claim every key in result { @calls.row(key) is some(made) and made.slot.starts < before }
  claim every service_id: Text {
    if @calls.row((service_id, player_id)) is some(made) and from <= made.slot.starts < before {
      result.has((service_id, player_id))
    }
  }

  @calls.all_by(it => it.start).from((player_id, from)).before((player_id, before)).keys()
}

// How many more services the player may be given in that week. A cap that's been lowered may be
// passed already.
fn State.left_in_cap(self, player_id: Str, details: Player, week: Int) -> Int {
  claim result == max(details.weekly_cap - @workload(player_id, week), 0)
  claim every key: (Text, Text) {
    @calls.rows_with(it => it.week, (player_id, week)).has(key)
      == (key.1 == player_id and @booking(key.0, key.1) is some(made) and made.slot.week() == week)
  }

  max(details.weekly_cap - @calls.count_by(it => it.week, (player_id, week)), 0)
}

// ## A player's turns

type CallsCounted = every_call | doubling_calls

// The turn of the player's latest such call, or 0 if they have none.
fn State.find_last_turn(self, player_id: Str, counted: CallsCounted) -> Int {
  claim result == match counted {
    :every_call => @last_turn(player_id)
    :doubling_calls => @last_doubling(player_id)
  }

  by_turn = match counted {
    :every_call => @calls.all_by(it => it.turn)
    :doubling_calls => @calls.all_by(it => it.doubling_turn)
  }

  latest = by_turn.under(player_id).reversed().limit(1).to_list()
  prove every (key, made) in latest {
    @calls.row(key) == made
      and key.1 == player_id
      and (counted is :every_call or made.seat.doubles.size > 0)
  }

  prove every service_id: Text {
    if @calls.row((service_id, player_id)) is some(made)
        and (counted is :every_call or made.seat.doubles.size > 0) {
      latest.size > 0 and made.turn <= latest[0].1.turn
    }
  }

  (_, made) = latest.first() else return 0
  made.turn
}
