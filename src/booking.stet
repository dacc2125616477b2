// How calls are made and answered.
part of state

// Calls members to whichever of the service's seats are empty.
pub fn State.rotate(edit self, service_id: Str, now: Moment) {
  claim succeeds == (@services.row(service_id) is some(found) and now < found.slot.starts)
  claim @only_adds_calls(old self, service_id) and @latest_turn >= old @latest_turn
  claim every id: Text {
    if @new_call(old self, service_id, id) is some(made) {
      @services.row(service_id) is some(found)
        and @seats.row((service_id, made.seat_number)) == made.seat
        and not (old self).is_occupied(service_id, made.seat_number)
        and @is_proper_call(old self, service_id, id, found.slot)
    }
  }

  claim @new_calls_share_no_seat(old self, service_id)

  // Every empty seat is offered.
  claim if succeeds and @services.row(service_id) is some(found) {
    every number: Int {
      if @seats.row((service_id, number)) is some(wanted)
          and not (old self).is_occupied(service_id, number) {
        @passes_nobody_over(old self, service_id, found.slot, number, wanted)
      }
    }
  }

  // So nobody fits a seat that it leaves empty.
  claim if succeeds and @services.row(service_id) is some(found) {
    every number: Int, id: Text {
      if @seats.row((service_id, number)) is some(wanted) and not @is_occupied(service_id, number) {
        not @could_call(service_id, id, found.slot, wanted)
      }
    }
  }

  when = @upcoming_service(service_id, now).slot
  spec was = self
  @fill_gaps([Occasion { service_id, slot: when }])
  proof one_service_is_rotated(self, was, Occasion { service_id, slot: when })
}

// Looks up a seat and the player whom a manager wants in it, and fails if somebody holds it.
fn State.empty_seat_for(
  self,
  service_id: Str,
  seat_number: Int,
  player_id: Str,
) -> (Slot, Seat, Player) {
  (when, wanted) = @seat_at(service_id, seat_number)
  details = @player_to_book(player_id)
  if @is_taken(service_id, seat_number) { fail seat_taken() }
  (when, wanted, details)
}

fn State.player_to_book(self, id: Str) -> Player {
  @players.get(id) else fail error.with_field(error.bad_request("there's no such player"), "player")
}

fn seat_taken() -> error.Error { error.conflict("the seat is taken", code: "seat_taken") }

fn State.room_refusal(self, id: Str, details: Player, gap: [Occasion]) -> error.Error? {
  claim (result is none) == @has_room_for(id, details, gap)

  if gap.any(each => @is_busy(id, each.slot)) {
    return error.conflict("they're booked at that time", code: "busy")
  }

  for each in gap {
    week = each.slot.week()
    if offer.count_in_week(gap, week) > @left_in_cap(id, details, week) {
      return error.conflict("they've reached their weekly cap", code: "at_weekly_cap")
    }
  }

  none
}

fn State.seat_at(self, service_id: Str, seat_number: Int) -> (Slot, Seat) {
  (error.found(@services.get(service_id)).slot, error.found(@seats.get((service_id, seat_number))))
}

// Runs the rotation for each seat that's empty at any of these services.
fn State.fill_gaps(edit self, occasions: Occasions) {
  claim @adds_only_sound_calls(old self)
  claim every service_id: Text { @new_calls_share_no_seat(old self, service_id) }
  claim every service_id: Text, id: Text {
    if @new_call(old self, service_id, id) is some(made) {
      occasions.has(Occasion { service_id, slot: made.slot })
        and (old self).is_empty_seat(service_id, made.seat_number, made.seat)
    }
  }

  claim @has_rotated(old self, occasions)

  @call_members(occasions, @gaps(occasions))
}

fn State.gaps(self, occasions: Occasions) -> List<Offer> {
  claim every each in result { not each.gap.is_empty() and @is_whole_gap(each, occasions) }
  claim are_different_offers(result)
  claim every each in occasions {
    every number: Int {
      if @seats.row((each.service_id, number)) is some(wanted)
          and not @is_occupied(each.service_id, number) {
        result.any(offered => offered.seat_number == number and offered.seat == wanted)
      }
    }
  }

  seats = offer.in_order(@seats_at(occasions))
  offers = seats.map(((number, wanted)) => @gap_in(occasions, number, wanted))
  prove every (number, wanted) in seats {
    offers.any(each => each.seat_number == number and each.seat == wanted)
  }

  prove every offered in offers { @is_whole_gap(offered, occasions) }
  prove every each in occasions {
    every number: Int {
      if @seats.row((each.service_id, number)) is some(wanted)
          and not @is_occupied(each.service_id, number) {
        offers.any(
          offered => offered.seat_number == number
            and offered.seat == wanted
            and not offered.gap.is_empty()
        )
      }
    }
  } by {
    if @seats.row((each.service_id, number)) is some(wanted) {
      prove seats.has((number, wanted))
      if seats.find((number, wanted)) is some(at) { prove offers[at].gap.has(each) }
    }
  }

  offers.filter(each => not each.gap.is_empty())
}

fn State.seats_at(self, occasions: [Occasion]) -> List<(Int, Seat)> {
  claim every each in occasions {
    every number: Int {
      if @seats.row((each.service_id, number)) is some(wanted) { result.has((number, wanted)) }
    }
  }

  var seats = List<(Int, Seat)>()
  for each in occasions { seats.append(@seats_of(each.service_id)) }
  seats
}

// The seat, with those of the services at which it's empty.
fn State.gap_in(self, occasions: Occasions, seat_number: Int, wanted: Seat) -> Offer {
  claim result.seat_number == seat_number and result.seat == wanted
  claim @is_whole_gap(result, occasions)

  gap = occasions.filter(each => {
    @seats.get((each.service_id, seat_number)) == wanted
      and not @is_taken(each.service_id, seat_number)
  })

  Offer { seat_number, seat: wanted, gap }
}

// One run of the rotation.
fn State.call_members(edit self, occasions: [Occasion], offers: [Offer]) {
  proved require every each in offers { each.is_among(occasions) }
  claim @adds_only_sound_calls(old self)
  claim every service_id: Text, id: Text {
    if @new_call(old self, service_id, id) is some(made) {
      any each in offers {
        each.is_met_by(service_id, made) and @has_called(old self, id, each)
      }
    }
  }

  // Each player is given the whole of one offer, or nothing.
  claim every id: Text {
    @has_calls_of(old self, id) or any each in offers { @has_called(old self, id, each) }
  }

  // Those who are called together go to the back of the queue in the order that they stood in.
  claim every first: (Text, Text), second: (Text, Text) {
    if @new_call(old self, first.0, first.1) is some(a)
        and @new_call(old self, second.0, second.1) is some(b)
        and first.1 != second.1 {
      a.turn != b.turn and (a.turn > b.turn or (old self).may_go_before(first.1, second.1))
    }
  }

  claim if are_different_offers(offers) {
    every service_id: Text { @new_calls_share_no_seat(old self, service_id) }
  }

  claim every each in offers { @is_given_in_turn(old self, each) }

  made = @plan_run(occasions, offers)
  spec was = self
  @save_calls(offers, made)
  proof {
    // Each player's calls are one whole offer, which is why they're sound.
    saved_calls_are_whole(self, was, offers, made)
    whole_calls_are_sound(self, was, offers)
    saved_calls_are_in_turn(self, was, offers, made)
    saved_calls_keep_their_order(self, was, offers, made)
    saved_calls_share_no_seat(self, was, offers, made)
  }
}

fn State.plan_run(self, occasions: [Occasion], offers: [Offer]) -> rotation.Plan {
  proved require every each in offers { each.is_among(occasions) }
  claim result.gives_nobody_two_seats() and @is_fair_plan(result, offers)
  claim @shares_out_doubling(result, offers)

  candidates = @candidates(occasions)
  vacancies = offers.map(each => each.vacancy(occasions))
  prove every who in candidates {
    every at in 0..offers.size {
      @could_take(who.id, offers[at])
        == (who.player.role is :member and can_take(who, vacancies[at]))
    }
  } by {
    room_meets_demand(self, who, offers[at], vacancies[at], occasions)
  }

  rotation.plan(candidates, vacancies)
}

fn State.candidates(self, occasions: [Occasion]) -> List<Candidate> {
  claim rotation.are_different_people(result)
  claim every each in result { @is_true_candidate(each, occasions) }
  claim every id: Text {
    @players.row(id) is none or result.any(each => each.id == id)
  }

  @players.all().to_list().map(((id, details)) => @candidate(id, details, occasions))
}

fn State.save_calls(edit self, offers: [Offer], plan: rotation.Plan) {
  proved require plan.gives_nobody_two_seats()
  claim @has_saved(old self, offers, plan, plan.holders.size)
  claim @latest_turn == old @latest_turn + plan.queue.size

  for at, holder in plan.holders {
    invariant @has_saved(old self, offers, plan, at)

    place = holder else continue
    @book(plan.queue[place].id, offers[at], :called, @latest_turn + 1 + place)
  }

  @latest_turn += plan.queue.size
}

// The calls share one turn, however many there are.
fn State.book(edit self, player_id: Str, offered: Offer, status: Status, turn: Int) {
  claim @has_given(old self, player_id, offered, status, turn)
  claim every id: Text { id == player_id or @has_calls_of(old self, id) }
  claim @has_setup_of(old self) and @latest_turn == old @latest_turn

  Offer { seat_number, seat: wanted, gap } = offered
  for done, each in gap {
    invariant @has_setup_of(old self) and @latest_turn == old @latest_turn
    invariant every id: Text { id == player_id or @has_calls_of(old self, id) }
    invariant every at in 0..done {
      @calls.row((gap[at].service_id, player_id))
        == Call { seat_number, seat: wanted, slot: gap[at].slot, status, turn }
    }

    invariant every service_id: Text {
      gap[..done].any(earlier => earlier.service_id == service_id)
        or identical(@calls.row((service_id, player_id)), (old @calls).row((service_id, player_id)))
    }

    invariant every week: Int {
      @workload(player_id, week)
        <= (old self).workload(player_id, week) + share_of_week(gap[..done], week)
    }

    @calls.put((each.service_id, player_id), Call {
      seat_number,
      seat: wanted,
      slot: each.slot,
      status,
      turn,
    })
  }
}

// Someone who already has a call for a service isn't called to it again, even if they declined it.
fn State.candidate(self, id: Str, details: Player, occasions: [Occasion]) -> Candidate {
  claim result.id == id
  claim if @players.row(id) == details { @is_true_candidate(result, occasions) }

  room = occasions.map(each => {
    if @calls.has((each.service_id, id)) or @is_busy(id, each.slot) { return 0 }
    @left_in_cap(id, details, each.slot.week())
  })

  Candidate {
    id,
    player: details,
    room,
    last_turn: @find_last_turn(id),
    last_doubling: @find_last_doubling(id),
  }
}

fn State.find_last_turn(self, player_id: Str) -> Int {
  claim result == @last_turn(player_id)

  latest = @calls.all_by(it => it.turn).under(player_id).reversed().limit(1).to_list()
  prove every (key, made) in latest { @calls.row(key) == made and key.1 == player_id }
  prove every service_id: Text {
    if @calls.row((service_id, player_id)) is some(made) {
      latest.size > 0 and made.turn <= latest[0].1.turn
    }
  }

  (_, made) = latest.first() else return 0
  made.turn
}

fn State.find_last_doubling(self, player_id: Str) -> Int {
  claim result == @last_doubling(player_id)

  latest = @calls.all_by(it => it.doubling_turn).under(player_id).reversed().limit(1).to_list()
  prove every (key, made) in latest {
    @calls.row(key) == made and key.1 == player_id and made.seat.doubles.size > 0
  }

  prove every service_id: Text {
    if @calls.row((service_id, player_id)) is some(made) and made.seat.doubles.size > 0 {
      latest.size > 0 and made.turn <= latest[0].1.turn
    }
  }

  (_, made) = latest.first() else return 0
  made.turn
}

// Whether the player has a booking that overlaps this time.
fn State.is_busy(self, player_id: Str, when: Slot) -> Bool {
  claim result == not @is_free(player_id, when)

  not @bookings_during(player_id, when).is_empty()
}

// The keys of the player's bookings that end after this time starts, and start before it ends. It
// reads no rows, since a programme's rotation asks this of every player for every service.
fn State.bookings_during(self, player_id: Str, when: Slot) -> List<(Text, Text)> {
  claim every key: (Text, Text) {
    result.has(key)
      == (key.1 == player_id
        and @booking(key.0, key.1) is some(made)
        and not are_apart(made.slot, when))
  }

  // Times are whole microseconds, and a booking that ends just as this starts isn't in the way.
  ending = @bookings_ending(player_id, when.starts + 1us, when.ends + slot.longest_service)
  if ending.is_empty() { return [] }

  @calls_starting(player_id, when.starts - slot.longest_service, when.ends)
    .filter(key => ending.has(key))
}

fn State.bookings_ending(
  self,
  player_id: Str,
  from: Moment,
  through: Moment,
) -> List<(Text, Text)> {
  claim every key in result { @calls.row(key) is some(made) and made.is_booked() }
  claim every key in result {
    key.1 == player_id and @calls.row(key) is some(made) and from <= made.slot.ends
  }

  claim every service_id: Text {
    if @calls.row((service_id, player_id)) is some(made)
        and made.is_booked()
        and from <= made.slot.ends <= through {
      result.has((service_id, player_id))
    }
  }

  @calls.all_by(it => it.end).from((player_id, from)).through((player_id, through)).keys()
}

fn State.calls_starting(self, player_id: Str, from: Moment, before: Moment) -> List<(Text, Text)> {
  claim every key in result { @calls.row(key) is some(made) and made.slot.starts < before }
  claim every service_id: Text {
    if @calls.row((service_id, player_id)) is some(made) and from <= made.slot.starts < before {
      result.has((service_id, player_id))
    }
  }

  @calls.all_by(it => it.start).from((player_id, from)).before((player_id, before)).keys()
}

// How many more services the player may be given in that week. A cap that's been lowered may be
// passed already.
fn State.left_in_cap(self, player_id: Str, details: Player, week: Int) -> Int {
  claim result == max(details.weekly_cap - @workload(player_id, week), 0)
  claim every key: (Text, Text) {
    @calls.rows_with(it => it.week, (player_id, week)).has(key)
      == (key.1 == player_id and @booking(key.0, key.1) is some(made) and made.slot.week() == week)
  }

  max(details.weekly_cap - @calls.count_by(it => it.week, (player_id, week)), 0)
}

// A service's seats, with their numbers.
fn State.seats_of(self, service_id: Str) -> List<(Int, Seat)> {
  claim every (number, wanted) in result { @seats.row((service_id, number)) == wanted }
  claim every number: Int {
    if @seats.row((service_id, number)) is some(wanted) { result.has((number, wanted)) }
  }

  claim have_different_numbers(result)

  @seats.all().under(service_id).to_list().map((((_, number), each)) => (number, each))
}

fn State.is_taken(self, service_id: Str, seat_number: Int) -> Bool {
  claim result == @is_occupied(service_id, seat_number)

  @calls.count_by(it => it.seat, (service_id, seat_number)) > 0
}
