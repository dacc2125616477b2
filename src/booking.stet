// How calls are made and answered.
part of state

// Calls members to whichever of the service's seats are empty.
pub fn State.rotate(edit self, service_id: Str, now: Moment) {
  when = @upcoming_service(service_id, now).slot
  empty = @seats_of(service_id).filter(((number, _)) => not @is_taken(service_id, number))

  // Seats with doubles are offered first, since it's harder to find a substitute for those.
  @call_members(service_id, when, empty.sorted_by(((_, wanted)) => -wanted.doubles.size))
}

pub fn State.accept(edit self, viewer: Viewer, service_id: Str, player_id: Str, now: Moment) {
  made = @call_to_answer(viewer, service_id, player_id, now)
  if not made.is_booked() {
    fail error.conflict("the call has been declined", code: "declined")
  }

  @calls.put((service_id, player_id), Call { ..made, status: :accepted })
}

// The player has used their turn, and their seat goes to the next in the rotation.
pub fn State.decline(edit self, viewer: Viewer, service_id: Str, player_id: Str, now: Moment) {
  made = @call_to_answer(viewer, service_id, player_id, now)
  if not made.is_booked() { return }

  @calls.put((service_id, player_id), Call { ..made, status: :declined })
  if not made.slot.has_begun(now) {
    @call_members(service_id, made.slot, [(made.seat_number, made.seat)])
  }
}

// Records that a substitute has said yes on the phone. That may be after the service has begun.
pub fn State.book_substitute(edit self, service_id: Str, seat_number: Int, player_id: Str) {
  (when, wanted) = @seat_at(service_id, seat_number)
  details = @players.get(player_id)
    else fail error.with_field(error.bad_request("there's no such player"), "player")
  if @is_taken(service_id, seat_number) {
    fail error.conflict("the seat is taken", code: "seat_taken")
  }

  if @substitute_refusal(player_id, details, when, wanted) is some(refusal) { fail refusal }

  @latest_turn += 1
  @calls.put((service_id, player_id), Call {
    seat_number,
    seat: wanted,
    slot: when,
    status: :accepted,
    turn: @latest_turn,
  })
}

// A substitute may play in any section, as a violinist does with the firsts or the seconds. Someone
// who already has a seat at this service is busy.
fn State.substitute_refusal(
  self,
  id: Str,
  details: Player,
  when: Slot,
  wanted: Seat,
) -> error.Error? {
  if details.role is not :substitute {
    return error.conflict("members are called by the rotation", code: "not_a_substitute")
  }

  if not wanted.is_playable_by(details) {
    return error.conflict("they don't play all of the seat's instruments", code: "unqualified")
  }

  match try @candidate(id, details, when).obstacle(when) {
    :busy => error.conflict("they're booked at that time", code: "busy")
    :at_weekly_cap => error.conflict("they've reached their weekly cap", code: "at_weekly_cap")
  }
}

fn State.seat_at(self, service_id: Str, seat_number: Int) -> (Slot, Seat) {
  (error.found(@services.get(service_id)).slot, error.found(@seats.get((service_id, seat_number))))
}

fn State.call_members(edit self, service_id: Str, when: Slot, empty: [(Int, Seat)]) {
  // Someone who already has a call for this service isn't called again, even if they declined it.
  candidates = @players.all()
    .to_list()
    .filter(((id, _)) => not @calls.has((service_id, id)))
    .map(((id, details)) => @candidate(id, details, when))

  made = rotation.plan(candidates, when, empty.map(((_, wanted)) => wanted))
  for at, holder in made.holders {
    place = holder else continue
    (seat_number, wanted) = empty[at]

    // Those who are called together go to the back of the queue in the order that they stood in.
    turn = @latest_turn + 1 + place
    @calls.insert((service_id, made.queue[place].id), Call {
      seat_number,
      seat: wanted,
      slot: when,
      status: :called,
      turn,
    })
  }

  @latest_turn += made.queue.size
}

fn State.candidate(self, id: Str, details: Player, when: Slot) -> Candidate {
  latest = @calls.all_by(it => it.turn).under(id).reversed().limit(1).values()
  Candidate { id, player: details, diary: @diary(id, when), last_turn: latest.first()?.turn else 0 }
}

// The player's bookings in that week and the ones on either side. No others can overlap it, as
// `slot.overlaps_are_near` proves.
fn State.diary(self, player_id: Str, when: Slot) -> List<Slot> {
  @calls
    .all_by(it => it.week)
    .from((player_id, when.week() - 1))
    .through((player_id, when.week() + 1))
    .map(row => row.value().slot)
}

// A service's seats, with their numbers.
fn State.seats_of(self, service_id: Str) -> List<(Int, Seat)> {
  @seats.all().under(service_id).to_list().map((((_, number), each)) => (number, each))
}

fn State.is_taken(self, service_id: Str, seat_number: Int) -> Bool {
  @calls.count_by(it => it.seat, (service_id, seat_number)) > 0
}
