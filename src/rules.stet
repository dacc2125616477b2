// The rules that every change has to pass before it's saved, whichever route made it.
part of state

const max_players = 2_000
const max_rates = 1_000

pub State is saved_state.Stored {
  // A token may be revoked after its request was let in.
  fn check_caller(self, user: saved_state.AppUser, _now: Moment) {
    hash = user.key_hash else return
    if @tokens.get(user.id) != hash { fail error.new(401, code: "token_revoked") }
  }

  fn rules(before: State, after: State, edit tx: Tx) {
    // A new table won't compile until it's listed here.
    State { players, tokens, services, programmes, seats, rates, calls, latest_turn: _ } = after

    setup_is_unchanged = players.all_changes(before.players, (_, _, _) => false)
      and tokens.all_changes(before.tokens, (_, _, _) => false)
      and services.all_changes(before.services, (_, _, _) => false)
      and programmes.all_changes(before.programmes, (_, _, _) => false)
      and seats.all_changes(before.seats, (_, _, _) => false)
      and rates.all_changes(before.rates, (_, _, _) => false)
    kept_setup = tx.keeps_rule(
      "only a manager changes players, rates or the schedule",
      tx.role >= manager_role or setup_is_unchanged,
    )
    proved require kept_setup

    // A member who declines also causes someone else to be called, who hasn't answered yet.
    only_own_answers = calls.all_changes(before.calls, ((_, player_id), earlier, current) => {
      match (earlier, current) {
        (some(was), some(made)) => player_id == tx.user_id
          and is_answer(was, made)
          and made.status is not :called
          and tx.now < was.slot.starts
        (none, some(made)) => made.status is :called
        (_, none) => false
      }
    })

    is_member = before.players.get(tx.user_id)?.role == :member
    calls_are_unchanged = calls.all_changes(before.calls, (_, _, _) => false)
    kept_own_answers = tx.keeps_rule(
      "a member answers only their own calls, until the service begins",
      tx.role >= manager_role or if is_member { only_own_answers } else { calls_are_unchanged },
    )
    proved require kept_own_answers

    // These look only at new bookings, since a manager may lower a cap or take away an instrument
    // without undoing the calls that were already made. For the same reason, a booking that's moved
    // is only held to what the move changes.
    kept_apart = tx.keeps_rule(
      "nobody is booked for two services at the same time",
      all_new_bookings(before, after, (service_id, player_id, made, _) => {
        not after.has_clash(service_id, player_id, made.slot)
      }),
    )
    proved require kept_apart

    kept_cap = tx.keeps_rule(
      "nobody is booked past their weekly cap",
      all_new_bookings(before, after, (_, player_id, made, moved_from) => {
        week = made.slot.week()
        (moved_from is some(earlier) and earlier.week() == week)
          or (players.get(player_id) is some(booked)
            and calls.count_by(it => it.week, (player_id, week)) <= booked.weekly_cap)
      }),
    )
    proved require kept_cap

    kept_qualified = tx.keeps_rule(
      "nobody is booked for a seat that they can't play",
      all_new_bookings(before, after, (_, player_id, made, moved_from) => {
        moved_from is not none
          or (players.get(player_id) is some(booked) and made.seat.is_playable_by(booked))
      }),
    )
    proved require kept_qualified

    copies_match = all_new_bookings(before, after, (service_id, _, made, _) => {
      services.get(service_id)?.slot == made.slot
        and seats.get((service_id, made.seat_number)) == made.seat
    })

    tx.guard_rule(
      "a booking has its service's time, and its seat's instruments and fee",
      copies_match,
    )

    // A call repeats its seat and its slot, so those can't be changed from under it.
    seats_stay = seats.all_changes(before.seats, (key, _, current) => {
      not before.seats.has(key) or (current is none and calls.count_by(it => it.seat, key) == 0)
    })

    services_stay = services.all_changes(before.services, (id, earlier, current) => {
      earlier is none or current?.slot == earlier?.slot or after.calls_are_at(id, current?.slot)
    })

    kept_originals = tx.keeps_rule(
      "a booking's seat stays as it was, and a call stays with its service",
      seats_stay and services_stay,
    )
    proved require kept_originals

    // A fee that's been earned would go with it.
    played_calls_stay = calls.all_changes(before.calls, (_, earlier, current) => {
      was = earlier else return true
      current is not none or not was.is_booked() or tx.now < was.slot.starts
    })

    tx.guard_rule("no booking is removed once its service has begun", played_calls_stay)

    earned_fees_stay = calls.all_changes(before.calls, (_, earlier, current) => {
      was = earlier else return true
      is_earned = was.status is :accepted and was.seat.is_doubling() and was.slot.starts <= tx.now
      not is_earned
        or current == was
        or (tx.role >= manager_role and current == Call { ..was, status: :declined })
    })

    tx.guard_rule("only a manager's decline takes away an earned fee", earned_fees_stay)

    played_services_stay = services.all_changes(before.services, (_, earlier, current) => {
      was = earlier else return true
      tx.now < was.slot.starts
        or (current is some(found) and Service { ..was, seats_added: found.seats_added } == found)
    })

    kept_played_services =
      tx.keeps_rule("a service isn't edited or removed once it has begun", played_services_stay)
    proved require kept_played_services

    tx.guard_rule(
      "the players fit their quota",
      players.size() <= max_players,
      message: "There can be at most 2,000 players.",
    )

    tx.guard_rule(
      "the rates fit their quota",
      rates.size() <= max_rates,
      message: "There can be at most 1,000 rates.",
    )

    // Only the tests that break a rule on purpose skip these.
    if not tx.skips_proof {
      proved require if before.is_valid() { copies_match }
      proved require if before.is_valid() { played_calls_stay }
      proved require if before.is_valid() { earned_fees_stay }
      proved require if before.is_valid() { after.has_true_copies() }
      proved require if before.is_valid() { after.has_true_times() }
      proved require if before.is_valid() { after.has_no_double_booking() }
      proved require if before.is_valid() { after.has_no_shared_seat() }
      proved require if before.is_valid() { after.has_no_future_turn() }
    }
  }
}

// What's true of all of the rows, and not just of those that a change writes.
spec fn State.is_valid(self) -> Bool {
  @has_true_copies()
    and @has_true_times()
    and @has_no_double_booking()
    and @has_no_shared_seat()
    and @has_no_future_turn()
}

pub proof fn new_state_is_valid() { claim State {}.is_valid() }

// Each booking is for a real player, service and seat, and has their time, instruments and fee.
spec fn State.has_true_copies(self) -> Bool {
  every service_id: Text, player_id: Text {
    if @booking(service_id, player_id) is some(made) {
      @players.row(player_id) is not none
        and @services.row(service_id)?.slot == made.slot
        and @seats.row((service_id, made.seat_number)) == made.seat
    }
  }
}

// Even a declined call has its service's time, so a player's list has it on the right day.
spec fn State.has_true_times(self) -> Bool {
  every service_id: Text, player_id: Text {
    if @calls.row((service_id, player_id)) is some(made) {
      @services.row(service_id)?.slot == made.slot
    }
  }
}

spec fn State.has_no_double_booking(self) -> Bool {
  every player_id: Text, first: Text, second: Text {
    if @booking(first, player_id) is some(a) and @booking(second, player_id) is some(b) {
      first == second or are_apart(a.slot, b.slot)
    }
  }
}

spec fn State.has_no_shared_seat(self) -> Bool {
  every service_id: Text, first: Text, second: Text {
    if @booking(service_id, first) is some(a) and @booking(service_id, second) is some(b) {
      first == second or a.seat_number != b.seat_number
    }
  }
}

// So whoever is called next goes behind everyone who has been called before.
spec fn State.has_no_future_turn(self) -> Bool {
  @latest_turn >= 0 and every key: (Text, Text) {
    if @calls.row(key) is some(made) { 0 < made.turn <= @latest_turn }
  }
}

// Tests each call that the change has booked, with the ids of its service and its player. Accepting
// a call doesn't book it again, but moving it does, and then the rule is also given its old time.
inline fn all_new_bookings(
  before: State,
  after: State,
  rule: fn(Str, Str, Call, Slot?) -> Bool,
) -> Bool {
  after.calls.all_changes(before.calls, ((service_id, player_id), earlier, current) => {
    made = current else return true
    (earlier is some(was) and is_answer(was, made))
      or not made.is_booked()
      or rule(service_id, player_id, made, time_moved_from(earlier, made))
  })
}

// Only the status has changed, and not that of a call which was declined.
fn is_answer(was: Call, made: Call) -> Bool {
  was.is_booked() and Call { ..was, status: made.status } == made
}

// The time that the call had, if nothing else about it has changed.
fn time_moved_from(earlier: Call?, made: Call) -> Slot? {
  was = try earlier
  if Call { ..was, slot: made.slot } == made { was.slot } else { none }
}

// Whether all of the service's calls have that time. If it has no time, it may have no calls.
fn State.calls_are_at(self, service_id: Str, when: Slot?) -> Bool {
  claim result == every player_id: Text {
    if @calls.row((service_id, player_id)) is some(made) { when == made.slot }
  }

  rows = @calls.all().under(service_id).to_list()
  prove every (key, made) in rows { @calls.row((service_id, key.1)) == made }
  rows.all(((_, made)) => when == made.slot)
}
