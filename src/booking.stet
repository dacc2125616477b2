// How calls are made and answered.
part of state

// Calls members to whichever of the service's seats are empty.
pub fn State.rotate(edit self, service_id: Str, now: Moment) {
  claim succeeds == (@services.row(service_id) is some(found) and now < found.slot.starts)
  claim @only_adds_calls(old self, service_id) and @latest_turn >= old @latest_turn
  claim every id: Text {
    if @new_call(old self, service_id, id) is some(made) {
      @services.row(service_id) is some(found)
        and @seats.row((service_id, made.seat_number)) == made.seat
        and not (old self).is_occupied(service_id, made.seat_number)
        and @is_proper_call(old self, service_id, id, found.slot)
    }
  }

  claim @new_calls_share_no_seat(old self, service_id)

  // Every empty seat is offered.
  claim if succeeds and @services.row(service_id) is some(found) {
    every number: Int {
      if @seats.row((service_id, number)) is some(wanted)
          and not (old self).is_occupied(service_id, number) {
        @passes_nobody_over(old self, service_id, found.slot, number, wanted)
      }
    }
  }

  // So nobody fits a seat that it leaves empty.
  claim if succeeds and @services.row(service_id) is some(found) {
    every number: Int, id: Text {
      if @seats.row((service_id, number)) is some(wanted) and not @is_occupied(service_id, number) {
        not @could_call(service_id, id, found.slot, wanted)
      }
    }
  }

  when = @upcoming_service(service_id, now).slot
  empty = @seats_of(service_id).filter(((number, _)) => not @is_taken(service_id, number))

  // Seats with doubles are offered first, since it's harder to find a substitute for those.
  @call_members(service_id, when, empty.sorted_by(((_, wanted)) => -wanted.doubles.size))
}

pub fn State.accept(edit self, viewer: Viewer, service_id: Str, player_id: Str, now: Moment) {
  claim succeeds
    == ((old self).call_to_answer(viewer, service_id, player_id, now) succeeds
      and (old self).booking(service_id, player_id) is not none)
  claim if succeeds {
    (old @calls).row((service_id, player_id)) is some(made)
      and @calls.row((service_id, player_id)) == Call { ..made, status: :accepted }
  }

  made = @call_to_answer(viewer, service_id, player_id, now)
  if not made.is_booked() {
    fail error.conflict("the call has been declined", code: "declined")
  }

  @calls.put((service_id, player_id), Call { ..made, status: :accepted })
}

// The player has used their turn, and their seat goes to the next in the rotation.
pub fn State.decline(edit self, viewer: Viewer, service_id: Str, player_id: Str, now: Moment) {
  claim succeeds == ((old self).call_to_answer(viewer, service_id, player_id, now) succeeds)
  claim if succeeds {
    (old @calls).row((service_id, player_id)) is some(made)
      and @calls.row((service_id, player_id)) == Call { ..made, status: :declined }
  }

  claim @has_setup_of(old self) and @latest_turn >= old @latest_turn
  claim every key: (Text, Text) {
    key == (service_id, player_id)
      or identical(@calls.row(key), (old @calls).row(key))
      or (key.0 == service_id and (old @calls).row(key) is none)
  }

  // Only the seat that they gave up is offered, and only until the service begins.
  claim every id: Text {
    if @new_call(old self, service_id, id) is some(next) {
      (old self).booking(service_id, player_id) is some(made)
        and now < made.slot.starts
        and next.seat_number == made.seat_number
        and next.seat == made.seat
        and @is_proper_call(old self, service_id, id, made.slot)
    }
  }

  claim @new_calls_share_no_seat(old self, service_id)
  claim if succeeds
      and (old self).booking(service_id, player_id) is some(made)
      and now < made.slot.starts {
    @passes_nobody_over(old self, service_id, made.slot, made.seat_number, made.seat)
  }

  made = @call_to_answer(viewer, service_id, player_id, now)
  if not made.is_booked() { return }

  spec was = self
  @calls.put((service_id, player_id), Call { ..made, status: :declined })

  // Everyone else stands as they did.
  prove every id: Text {
    id == player_id or @workload(id, made.slot.week()) == was.workload(id, made.slot.week())
  }

  prove every id: Text { id == player_id or @last_turn(id) == was.last_turn(id) }
  prove every id: Text {
    @could_call(service_id, id, made.slot, made.seat)
      == was.could_call(service_id, id, made.slot, made.seat)
  }

  if not made.slot.has_begun(now) {
    @call_members(service_id, made.slot, [(made.seat_number, made.seat)])
  }
}

// Records that a substitute has said yes on the phone. That may be after the service has begun.
pub fn State.book_substitute(edit self, service_id: Str, seat_number: Int, player_id: Str) {
  claim succeeds == (old self).could_book_substitute(service_id, seat_number, player_id)
  claim if succeeds {
    @calls.row((service_id, player_id)) is some(made)
      and made.status is :accepted
      and made.seat_number == seat_number
  }

  (when, wanted, details) = @empty_seat_for(service_id, seat_number, player_id)
  if @substitute_refusal(player_id, details, when, wanted) is some(refusal) { fail refusal }

  @latest_turn += 1
  @calls.put((service_id, player_id), Call {
    seat_number,
    seat: wanted,
    slot: when,
    status: :accepted,
    turn: @latest_turn,
  })
}

// Books a member who has declined this service into any of its empty seats, even after it has
// begun. The declined call is replaced, so they still have one call, one turn and one fee at most.
pub fn State.reinstate(edit self, service_id: Str, seat_number: Int, player_id: Str) {
  claim succeeds == (old self).could_reinstate(service_id, seat_number, player_id)
  claim if succeeds {
    @calls.row((service_id, player_id)) is some(made)
      and made.status is :accepted
      and made.seat_number == seat_number
      and @seats.row((service_id, seat_number)) == made.seat
  }

  claim @has_setup_of(old self) and every key: (Text, Text) {
    (succeeds and key == (service_id, player_id))
      or identical(@calls.row(key), (old @calls).row(key))
  }

  // Nobody gains or loses a place in the rotation.
  claim @latest_turn == old @latest_turn
  claim every id: Text { @last_turn(id) == (old self).last_turn(id) }

  (when, wanted, details) = @empty_seat_for(service_id, seat_number, player_id)
  earlier = @calls.get((service_id, player_id)) else fail not_declined()
  if details.role is not :member or earlier.is_booked() { fail not_declined() }
  if not fits(details, wanted) {
    fail error.conflict(
      "they aren't in the seat's section, or don't play all of its instruments",
      code: "unqualified",
    )
  }

  if @room_refusal(player_id, details, when) is some(refusal) { fail refusal }

  @calls.put((service_id, player_id), Call {
    seat_number,
    seat: wanted,
    slot: when,
    status: :accepted,
    turn: earlier.turn,
  })
}

fn not_declined() -> error.Error {
  error.conflict("they aren't a member who has declined this service", code: "not_declined")
}

// Looks up a seat and the player whom a manager wants in it, and fails if somebody holds it.
fn State.empty_seat_for(
  self,
  service_id: Str,
  seat_number: Int,
  player_id: Str,
) -> (Slot, Seat, Player) {
  (when, wanted) = @seat_at(service_id, seat_number)
  details = @players.get(player_id)
    else fail error.with_field(error.bad_request("there's no such player"), "player")
  if @is_taken(service_id, seat_number) {
    fail error.conflict("the seat is taken", code: "seat_taken")
  }

  (when, wanted, details)
}

// A substitute may play in any section, as a violinist does with the firsts or the seconds. Someone
// who already has a seat at this service is busy.
fn State.substitute_refusal(
  self,
  id: Str,
  details: Player,
  when: Slot,
  wanted: Seat,
) -> error.Error? {
  if details.role is not :substitute {
    return error.conflict("members are called by the rotation", code: "not_a_substitute")
  }

  if not wanted.is_playable_by(details) {
    return error.conflict("they don't play all of the seat's instruments", code: "unqualified")
  }

  @room_refusal(id, details, when)
}

fn State.room_refusal(self, id: Str, details: Player, when: Slot) -> error.Error? {
  match try @candidate(id, details, when).obstacle(when) {
    :busy => error.conflict("they're booked at that time", code: "busy")
    :at_weekly_cap => error.conflict("they've reached their weekly cap", code: "at_weekly_cap")
  }
}

fn State.seat_at(self, service_id: Str, seat_number: Int) -> (Slot, Seat) {
  (error.found(@services.get(service_id)).slot, error.found(@seats.get((service_id, seat_number))))
}

fn State.call_members(edit self, service_id: Str, when: Slot, empty: [(Int, Seat)]) {
  claim @only_adds_calls(old self, service_id) and @latest_turn >= old @latest_turn
  claim every id: Text {
    if @new_call(old self, service_id, id) is some(made) {
      empty.has((made.seat_number, made.seat)) and @is_proper_call(old self, service_id, id, when)
    }
  }

  // Calling one player never frees another.
  claim every id: Text, wanted: Seat {
    if @could_call(service_id, id, when, wanted) {
      (old self).could_call(service_id, id, when, wanted)
    }
  }

  // Those who are called together go to the back of the queue in the order that they stood in.
  claim every first: Text, second: Text {
    if @new_call(old self, service_id, first) is some(a)
        and @new_call(old self, service_id, second) is some(b)
        and first != second {
      a.turn != b.turn and (a.turn > b.turn or (old self).may_go_before(first, second))
    }
  }

  claim if have_different_numbers(empty) { @new_calls_share_no_seat(old self, service_id) }
  claim every (number, wanted) in empty {
    @passes_nobody_over(old self, service_id, when, number, wanted)
  }

  made = rotation.plan(@candidates(service_id, when), when, empty.map(((_, wanted)) => wanted))
  @save_calls(service_id, when, empty, made)
}

// Someone who already has a call for this service isn't called again, even if they declined it.
fn State.candidates(self, service_id: Str, when: Slot) -> List<Candidate> {
  claim rotation.are_different_people(result)
  claim every each in result {
    @players.row(each.id) == each.player
      and @calls.row((service_id, each.id)) is none
      and each.last_turn == @last_turn(each.id)
      and rotation.has_room(each, when) == @has_room(each.id, each.player, when)
  }

  claim every id: Text {
    if @players.row(id) is not none and @calls.row((service_id, id)) is none {
      result.any(each => each.id == id)
    }
  }

  @players.all()
    .to_list()
    .filter(((id, _)) => not @calls.has((service_id, id)))
    .map(((id, details)) => @candidate(id, details, when))
}

fn State.save_calls(
  edit self,
  service_id: Str,
  when: Slot,
  empty: [(Int, Seat)],
  plan: rotation.Plan,
) {
  claim @has_saved(old self, service_id, when, empty, plan, plan.holders.size)
  claim @latest_turn == old @latest_turn + plan.queue.size

  for at, holder in plan.holders {
    invariant @has_saved(old self, service_id, when, empty, plan, at)
    invariant @latest_turn == old @latest_turn

    place = holder else continue
    (seat_number, wanted) = empty[at]
    turn = @latest_turn + 1 + place
    @calls.insert((service_id, plan.queue[place].id), Call {
      seat_number,
      seat: wanted,
      slot: when,
      status: :called,
      turn,
    })
  }

  @latest_turn += plan.queue.size
}

fn State.candidate(self, id: Str, details: Player, when: Slot) -> Candidate {
  claim result.id == id and result.player == details and result.last_turn == @last_turn(id)
  claim rotation.has_room(result, when) == @has_room(id, details, when)

  Candidate { id, player: details, diary: @diary(id, when), last_turn: @find_last_turn(id) }
}

fn State.find_last_turn(self, player_id: Str) -> Int {
  claim result == @last_turn(player_id)

  latest = @calls.all_by(it => it.turn).under(player_id).reversed().limit(1).to_list()
  prove every (key, made) in latest { @calls.row(key) == made and key.1 == player_id }
  prove every service_id: Text {
    if @calls.row((service_id, player_id)) is some(made) {
      latest.size > 0 and made.turn <= latest[0].1.turn
    }
  }

  (_, made) = latest.first() else return 0
  made.turn
}

// The player's bookings in that week and the ones on either side. No others can overlap it, as
// `slot.overlaps_are_near` proves.
fn State.diary(self, player_id: Str, when: Slot) -> List<Slot> {
  claim (every booked in result { are_apart(booked, when) }) == @is_free(player_id, when)
  claim result.count(booked => booked.week() == when.week()) == @workload(player_id, when.week())

  week = when.week()
  (earlier, during, later) =
    (@slots_in(player_id, week - 1), @slots_in(player_id, week), @slots_in(player_id, week + 1))
  prove earlier.count(booked => booked.week() == when.week()) == 0
  prove later.count(booked => booked.week() == when.week()) == 0
  prove during.count(booked => booked.week() == when.week()) == during.size
  earlier + during + later
}

fn State.slots_in(self, player_id: Str, week: Int) -> List<Slot> {
  claim result.size == @workload(player_id, week)
  claim every key: (Text, Text) {
    @calls.rows_with(it => it.week, (player_id, week)).has(key)
      == (key.1 == player_id and @booking(key.0, key.1) is some(made) and made.slot.week() == week)
  }

  claim every booked in result {
    booked.week() == week
      and any service_id: Text { @booking(service_id, player_id)?.slot == booked }
  }

  claim every service_id: Text {
    if @booking(service_id, player_id) is some(made) and made.slot.week() == week {
      result.has(made.slot)
    }
  }

  @calls.all_with_key(it => it.week, (player_id, week)).values().map(made => made.slot)
}

// A service's seats, with their numbers.
fn State.seats_of(self, service_id: Str) -> List<(Int, Seat)> {
  claim every (number, wanted) in result { @seats.row((service_id, number)) == wanted }
  claim every number: Int {
    if @seats.row((service_id, number)) is some(wanted) { result.has((number, wanted)) }
  }

  claim have_different_numbers(result)

  @seats.all().under(service_id).to_list().map((((_, number), each)) => (number, each))
}

fn State.is_taken(self, service_id: Str, seat_number: Int) -> Bool {
  claim result == @is_occupied(service_id, seat_number)

  @calls.count_by(it => it.seat, (service_id, seat_number)) > 0
}
