// These tests break each rule in rules.stet on purpose. The routes never do, so nothing else would
// notice if a rule were weakened or removed.

import ./samples { concert_at, flautist, flute, slot_at }

// Writes a call for seat 1, with none of the checks that a route makes.
fn force_call(edit state: State, service_id: Str, player_id: Str, status: call.Status = :called) {
  when = state.services.get(service_id)?.slot else panic("there's no such service")
  state.calls.put((service_id, player_id), Call {
    seat_number: 1,
    seat: flute,
    slot: when,
    status,
    turn: 1,
  })
}

// Ann, whose cap is 2, is called for the morning. Bo plays the oboe.
fn one_call() -> State {
  var state = State {}
  state.add_player("ann", flautist(weekly_cap: 2))
  state.add_player("bo", flautist(instruments: ["oboe"], weekly_cap: 2))
  for (id, start) in [("morning", 9h), ("noon", 11h), ("afternoon", 14h), ("evening", 19h)] {
    state.services.insert(id, concert_at(start))
    state.seats.insert((id, 1), flute)
  }

  force_call(edit state, "morning", "ann")
  state
}

// The rule that's broken if `user_id` makes this edit to `before`, or "" if none is.
fn broken_rule(
  user_id: Str,
  before: State = one_call(),
  now: Moment = Moment.epoch(),
  make_edit: fn(edit State),
) -> Text {
  role = if user_id == "manager" { manager_role } else { 0 }
  var after = copy before, tx = saved_state.fake_tx(user_id, now, role)
  make_edit(edit after)
  saved_state.run_rules(before, after, edit tx)
  if tx.broken_rule is some(broken) { "{broken.text()}" } else { "" }
}

test "nobody is booked twice at once, past their cap, or for what they can't play" {
  expect broken_rule("manager", state => force_call(edit state, "evening", "ann")) == ""
  expect broken_rule("manager", state => force_call(edit state, "noon", "ann"))
    .contains("same time")
  expect broken_rule("manager", state => force_call(edit state, "noon", "bo"))
    .contains("can't play")
  expect broken_rule("manager", state => {
    force_call(edit state, "afternoon", "ann")
    force_call(edit state, "evening", "ann")
  }).contains("weekly cap")
}

test "a booking and its seat can't drift apart" {
  expect broken_rule("manager", state => {
    _ = state.calls.update(("morning", "ann"), made => {
      made.seat = Seat { ..flute, doubles: ["flute"], doubling_fee: 5 }
    })
  }).contains("instruments and fee")

  expect broken_rule("manager", state => state.seats.remove(("morning", 1))).contains("stay")
  expect broken_rule("manager", state => state.services.remove("morning")).contains("stay")
}

// Moves a service and Ann's call for it, with none of the checks that a route makes.
fn force_move(edit state: State, service_id: Str, start: Duration) {
  _ = state.services.update(service_id, found => found.slot = slot_at(start))
  _ = state.calls.update((service_id, "ann"), made => made.slot = slot_at(start))
}

test "a booking isn't moved into a clash, or into a week that's full" {
  var before = one_call()
  force_call(edit before, "evening", "ann")
  expect broken_rule("manager", before, state => force_move(edit state, "morning", 16h)) == ""
  expect broken_rule("manager", before, state => force_move(edit state, "morning", 17h))
    .contains("same time")

  // The next week begins 96 hours after the epoch.
  _ = before.players.update("ann", details => {
    details.weekly_cap = 0
    details.instruments = ["oboe"]
  })

  expect broken_rule("manager", before, state => force_move(edit state, "morning", 95h)) == ""
  expect broken_rule("manager", before, state => force_move(edit state, "morning", 96h))
    .contains("weekly cap")

  // A call that was declined is a new booking, wherever it's moved to.
  force_call(edit before, "morning", "ann", :declined)
  expect broken_rule("manager", before, state => {
    force_move(edit state, "morning", 10h)
    force_call(edit state, "morning", "ann", :accepted)
  }).contains("weekly cap")
}

test "a service isn't moved without its calls, even the declined ones" {
  var before = one_call()
  force_call(edit before, "morning", "ann", each(Status.all))
  expect broken_rule("manager", before, state => {
    _ = state.services.update("morning", found => found.slot = slot_at(10h))
  }).contains("stays with its service")
}

test "a booking can't be removed once its service has begun" {
  expect broken_rule("manager", state => state.calls.remove(("morning", "ann"))) == ""
  expect broken_rule(
    "manager",
    now: slot_at(9h).starts,
    state => state.calls.remove(("morning", "ann")),
  ).contains("has begun")
}

test "an earned fee can't be taken away or altered, except by a manager's decline" {
  piccolo = Seat { ..flute, doubles: ["piccolo"], doubling_fee: 35.50 }
  var before = one_call()
  before.seats.put(("morning", 1), piccolo)
  before.seats.put(("morning", 2), flute)
  _ = before.calls.update(("morning", "ann"), made => {
    made.seat = piccolo
    made.status = :accepted
  })

  earned = before.calls.get(("morning", "ann")) else panic("it was just changed")
  begins = earned.slot.starts
  declined = Call { ..earned, status: :declined }
  expect broken_rule(
    "manager",
    before,
    begins,
    state => state.calls.put(("morning", "ann"), declined),
  ) == ""

  changed = each(Call { ..earned, status: :called }, Call { ..earned, seat_number: 2, seat: flute })
  expect broken_rule(
    "manager",
    before,
    begins - 1us,
    state => state.calls.put(("morning", "ann"), changed),
  ) == ""
  expect broken_rule(
    "manager",
    before,
    begins,
    state => state.calls.put(("morning", "ann"), changed),
  ).contains("earned fee")
}

fn move_noon_to_annex(edit state: State) {
  _ = state.services.update("noon", found => found.venue = "Annex")
}

test "a service can't be edited or removed once it has begun" {
  begins = slot_at(11h).starts
  expect broken_rule("manager", now: begins - 1us, move_noon_to_annex) == ""
  expect broken_rule("manager", now: begins, move_noon_to_annex).contains("isn't edited")
  expect broken_rule("manager", now: begins, state => state.services.remove("noon"))
    .contains("isn't edited")
}

test "a player can only answer their own call" {
  expect broken_rule("ann", state => force_call(edit state, "morning", "ann", :accepted)) == ""
  expect broken_rule("bo", state => force_call(edit state, "morning", "ann", :accepted))
    .contains("own calls")
  expect broken_rule("ann", state => force_call(edit state, "evening", "ann", :accepted))
    .contains("own calls")
  expect broken_rule("ann", state => state.calls.remove(("morning", "ann"))).contains("own calls")
}

fn accept_morning(edit state: State) { force_call(edit state, "morning", "ann", :accepted) }

test "an answer changes only the status, comes in time, and isn't taken back" {
  expect broken_rule("ann", state => {
    _ = state.calls.update(("morning", "ann"), made => made.turn = 0)
  }).contains("own calls")

  expect broken_rule("ann", state => {
    _ = state.calls.update(("morning", "ann"), made => {
      made.seat = Seat { ..flute, doubles: ["flute"], doubling_fee: 5 }
    })
  }).contains("own calls")

  expect broken_rule("ann", now: slot_at(9h).starts, accept_morning).contains("own calls")
  expect broken_rule("manager", now: slot_at(9h).starts, accept_morning) == ""

  var declined = one_call()
  force_call(edit declined, "morning", "ann", :declined)
  expect broken_rule("ann", declined, accept_morning).contains("own calls")

  var accepted = one_call()
  accept_morning(edit accepted)
  expect broken_rule("ann", accepted, state => force_call(edit state, "morning", "ann"))
    .contains("own calls")
}

test "a substitute changes no call, even their own" {
  var before = one_call()
  _ = before.players.update("ann", details => details.role = :substitute)
  expect broken_rule("ann", before, accept_morning).contains("own calls")
}

test "only a manager changes players, rates or the schedule" {
  expect broken_rule("ann", state => state.players.remove("bo")).contains("only a manager")
  expect broken_rule("ann", state => state.set_token("bo", "hash")).contains("only a manager")
  expect broken_rule("ann", state => state.set_rate("piccolo", 9)).contains("only a manager")
  expect broken_rule("ann", state => state.services.remove("noon")).contains("only a manager")
  expect broken_rule("ann", state => state.seats.remove(("noon", 1))).contains("only a manager")
  expect broken_rule("ann", state => state.programmes.put("gala", Programme { title: "Gala" }))
    .contains("only a manager")
}
