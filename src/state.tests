// These tests break each rule in rules.stet on purpose. The routes never do, so nothing else would
// notice if a rule were weakened or removed.

import time
import ./samples { concert_at, flautist, flute, flute_need, monday, piccolo_need, slot_at }

// Writes a call for seat 1, with none of the checks that a route makes.
fn force_call(edit state: State, service_id: Str, player_id: Str, status: call.Status = :called) {
  when = state.services.get(service_id)?.slot else panic("there's no such service")
  state.calls.put((service_id, player_id), Call {
    seat_number: 1,
    seat: flute,
    slot: when,
    status,
    turn: 1,
  })
}

// Ann, whose cap is 2, is called for the morning. Bo plays the oboe.
fn one_call() -> State {
  var state = State {}
  state.add_player("ann", flautist(weekly_cap: 2))
  state.add_player("bo", flautist(instruments: ["oboe"], weekly_cap: 2))
  for (id, start) in [("morning", 9h), ("noon", 11h), ("afternoon", 14h), ("evening", 19h)] {
    state.services.insert(id, concert_at(start))
    state.seats.insert((id, 1), flute)
  }

  force_call(edit state, "morning", "ann")
  state
}

// The rule that's broken if `user_id` makes this edit to `before`, or "" if none is.
fn broken_rule(
  user_id: Str,
  before: State = one_call(),
  now: Moment = Moment.epoch(),
  make_edit: fn(edit State),
) -> Text {
  role = if user_id == "manager" { manager_role } else { 0 }
  var after = copy before, tx = saved_state.fake_tx(user_id, now, role)
  make_edit(edit after)
  saved_state.run_rules(before, after, edit tx)
  if tx.broken_rule is some(broken) { "{broken.text()}" } else { "" }
}

test "nobody is booked twice at once, past their cap, or for what they can't play" {
  expect broken_rule("manager", state => force_call(edit state, "evening", "ann")) == ""
  expect broken_rule("manager", state => force_call(edit state, "noon", "ann"))
    .contains("same time")
  expect broken_rule("manager", state => force_call(edit state, "noon", "bo"))
    .contains("can't play")
  expect broken_rule("manager", state => {
    force_call(edit state, "afternoon", "ann")
    force_call(edit state, "evening", "ann")
  }).contains("weekly cap")
}

test "a booking and its seat can't drift apart" {
  expect broken_rule("manager", state => {
    _ = state.calls.update(("morning", "ann"), made => {
      made.seat = Seat { ..flute, doubles: ["flute"], doubling_fee: 5 }
    })
  }).contains("instruments and fee")

  expect broken_rule("manager", state => state.seats.remove(("morning", 1))).contains("stay")
  expect broken_rule("manager", state => state.services.remove("morning")).contains("stay")
}

// Moves a service and Ann's call for it, with none of the checks that a route makes.
fn force_move(edit state: State, service_id: Str, start: Duration) {
  _ = state.services.update(service_id, found => found.slot = slot_at(start))
  _ = state.calls.update((service_id, "ann"), made => made.slot = slot_at(start))
}

test "a booking isn't moved into a clash, or into a week that's full" {
  var before = one_call()
  force_call(edit before, "evening", "ann")
  expect broken_rule("manager", before, state => force_move(edit state, "morning", 16h)) == ""
  expect broken_rule("manager", before, state => force_move(edit state, "morning", 17h))
    .contains("same time")

  // The next week begins 96 hours after the epoch.
  _ = before.players.update("ann", details => {
    details.weekly_cap = 0
    details.instruments = ["oboe"]
  })

  expect broken_rule("manager", before, state => force_move(edit state, "morning", 95h)) == ""
  expect broken_rule("manager", before, state => force_move(edit state, "morning", 96h))
    .contains("weekly cap")

  // A call that was declined is a new booking, wherever it's moved to.
  force_call(edit before, "morning", "ann", :declined)
  expect broken_rule("manager", before, state => {
    force_move(edit state, "morning", 10h)
    force_call(edit state, "morning", "ann", :accepted)
  }).contains("weekly cap")
}

test "a service isn't moved without its calls, even the declined ones" {
  var before = one_call()
  force_call(edit before, "morning", "ann", each(Status.all))
  expect broken_rule("manager", before, state => {
    _ = state.services.update("morning", found => found.slot = slot_at(10h))
  }).contains("stays with its service")
}

test "a booking can't be removed once its service has begun" {
  expect broken_rule("manager", state => state.calls.remove(("morning", "ann"))) == ""
  expect broken_rule(
    "manager",
    now: slot_at(9h).starts,
    state => state.calls.remove(("morning", "ann")),
  ).contains("has begun")
}

test "an earned fee can't be taken away or altered, except by a manager's decline" {
  piccolo = Seat { ..flute, doubles: ["piccolo"], doubling_fee: 35.50 }
  var before = one_call()
  before.seats.put(("morning", 1), piccolo)
  before.seats.put(("morning", 2), flute)
  _ = before.calls.update(("morning", "ann"), made => {
    made.seat = piccolo
    made.status = :accepted
  })

  earned = before.calls.get(("morning", "ann")) else panic("it was just changed")
  begins = earned.slot.starts
  declined = Call { ..earned, status: :declined }
  expect broken_rule(
    "manager",
    before,
    begins,
    state => state.calls.put(("morning", "ann"), declined),
  ) == ""

  changed = each(Call { ..earned, status: :called }, Call { ..earned, seat_number: 2, seat: flute })
  expect broken_rule(
    "manager",
    before,
    begins - 1us,
    state => state.calls.put(("morning", "ann"), changed),
  ) == ""
  expect broken_rule(
    "manager",
    before,
    begins,
    state => state.calls.put(("morning", "ann"), changed),
  ).contains("earned fee")
}

fn move_noon_to_annex(edit state: State) {
  _ = state.services.update("noon", found => found.venue = "Annex")
}

test "a service can't be edited or removed once it has begun" {
  begins = slot_at(11h).starts
  expect broken_rule("manager", now: begins - 1us, move_noon_to_annex) == ""
  expect broken_rule("manager", now: begins, move_noon_to_annex).contains("isn't edited")
  expect broken_rule("manager", now: begins, state => state.services.remove("noon"))
    .contains("isn't edited")
}

test "a player can only answer their own call" {
  expect broken_rule("ann", state => force_call(edit state, "morning", "ann", :accepted)) == ""
  expect broken_rule("bo", state => force_call(edit state, "morning", "ann", :accepted))
    .contains("own calls")
  expect broken_rule("ann", state => force_call(edit state, "evening", "ann", :accepted))
    .contains("own calls")
  expect broken_rule("ann", state => state.calls.remove(("morning", "ann"))).contains("own calls")
}

fn accept_morning(edit state: State) { force_call(edit state, "morning", "ann", :accepted) }

test "an answer changes only the status, comes in time, and isn't taken back" {
  expect broken_rule("ann", state => {
    _ = state.calls.update(("morning", "ann"), made => made.turn = 0)
  }).contains("own calls")

  expect broken_rule("ann", state => {
    _ = state.calls.update(("morning", "ann"), made => {
      made.seat = Seat { ..flute, doubles: ["flute"], doubling_fee: 5 }
    })
  }).contains("own calls")

  expect broken_rule("ann", now: slot_at(9h).starts, accept_morning).contains("own calls")
  expect broken_rule("manager", now: slot_at(9h).starts, accept_morning) == ""

  var declined = one_call()
  force_call(edit declined, "morning", "ann", :declined)
  expect broken_rule("ann", declined, accept_morning).contains("own calls")

  var accepted = one_call()
  accept_morning(edit accepted)
  expect broken_rule("ann", accepted, state => force_call(edit state, "morning", "ann"))
    .contains("own calls")
}

test "a substitute changes no call, even their own" {
  var before = one_call()
  _ = before.players.update("ann", details => details.role = :substitute)
  expect broken_rule("ann", before, accept_morning).contains("own calls")
}

test "only a manager changes players, rates or the schedule" {
  expect broken_rule("ann", state => state.players.remove("bo")).contains("only a manager")
  expect broken_rule("ann", state => state.set_token("bo", "hash")).contains("only a manager")
  expect broken_rule("ann", state => state.set_rate("piccolo", 9)).contains("only a manager")
  expect broken_rule("ann", state => state.services.remove("noon")).contains("only a manager")
  expect broken_rule("ann", state => state.seats.remove(("noon", 1))).contains("only a manager")
  expect broken_rule("ann", state => state.programmes.put("gala", Programme { title: "Gala" }))
    .contains("only a manager")
}

// ## Room for a service

// Whether Ann is called for noon on Monday 1970-01-05, if she's booked at these times from its
// start.
fn is_called_at_noon(diary: [Duration], weekly_cap: player.WeeklyCap = 8) -> Bool {
  var state = State {}
  state.add_player("ann", flautist(weekly_cap: weekly_cap))
  for start in diary + [12h] {
    state.services.insert("{start}", concert_at(monday + start))
    state.seats.insert(("{start}", 1), flute)
  }

  for start in diary { force_call(edit state, "{start}", "ann") }
  state.rotate("{12h}", Moment.epoch())
  state.is_taken("{12h}", 1)
}

test "someone who is busy is skipped" {
  expect not is_called_at_noon([10h])
  expect is_called_at_noon([9h, 15h])
}

test "the cap counts only that week's services" {
  expect not is_called_at_noon([167h], weekly_cap: 1)
  expect is_called_at_noon([-1h, 168h], weekly_cap: 1)
  expect not is_called_at_noon([], weekly_cap: 0)
}

// ## A plain model of one section's rota
// It keeps a list of every call in the order that they were made, and shares no code with the rota.

type Day = Int where 0 <= it <= 8     // from a Monday
type Hour = Int where 20 <= it <= 26  // so that some services run into the next day or week
type Few = Int where 0 <= it <= 3

type Step =
  | schedule(day: Day, hour: Hour, more_seats: Few)
  | decline(Few, Few)
  | reinstate(Few, Few)
  | cancel(Few)
  | move(Few, day: Day, hour: Hour)
  | rotate_again(Few)

data ModelService { id: Int, start_hour: Int, seats: Int }
data ModelCall { service: Int, player: Int, start_hour: Int, is_declined: Bool = false }
data Model { caps: [Few; 4], calls: List<ModelCall> = [] }

// Why the player has no room for a service at that hour, or "" if they have.
fn Model.obstacle(self, who: Int, start_hour: Int) -> Text {
  booked = @calls.filter(each => each.player == who and not each.is_declined)
  if booked.any(each => (each.start_hour - start_hour).abs() < 3) { return "busy" }
  in_week = booked.count(each => each.start_hour / 168 == start_hour / 168)
  if in_week < @caps[who] { "" } else { "at_weekly_cap" }
}

// Returns the refusal, or "". The call keeps its place in the list, so no turn is used.
fn Model.reinstate(edit self, service: ModelService, who: Int) -> Text {
  taken = @calls.count(each => each.service == service.id and not each.is_declined)
  if taken == service.seats { return "seat_taken" }

  found = @calls.find_where(
    each => each.service == service.id and each.player == who and each.is_declined
  ) else return "not_declined"
  refusal = @obstacle(who, service.start_hour)
  if refusal == "" { @calls[found].is_declined = false }
  refusal
}

// Returns the refusal, or "". The calls keep their places in the list, so no turn is used.
fn Model.move(edit self, service: ModelService, start_hour: Int) -> Text {
  without = Model { caps: @caps, calls: @calls.filter(each => each.service != service.id) }
  obstacles = @calls
    .filter(each => each.service == service.id and not each.is_declined)
    .map(each => without.obstacle(each.player, start_hour))
  for refusal in ["busy", "at_weekly_cap"] {
    if obstacles.has(refusal) { return refusal }
  }

  for edit made in @calls {
    if made.service == service.id { made.start_hour = start_hour }
  }

  ""
}

fn Model.call_next(edit self, service: Int, start_hour: Int) {
  able = [0, 1, 2, 3].filter(who => {
    not @calls.any(each => each.player == who and each.service == service)
      and @obstacle(who, start_hour) == ""
  })

  next = able.min_by(who => @calls.find_last_where(each => each.player == who) else -1) else return
  @calls.push(ModelCall { service, player: next, start_hour })
}

// Returns the code of the refusal, or "" if there's none.
fn try_reinstating(
  edit state: State,
  service_id: Str,
  seat_number: Int,
  player_id: Str,
  now: Moment,
) -> Text {
  state.reinstate(service_id, seat_number, player_id, now) catch refusal { return refusal.code }
  ""
}

// Returns the code of the refusal, or "" if there's none.
fn try_moving(edit state: State, service_id: Str, start: Duration) -> Text {
  _ = state.edit_service(service_id, concert_at(start), Moment.epoch()) catch refusal {
    return refusal.code
  }

  ""
}

test "the rota calls the same players as the plain model" (caps: [Few; 4], steps: List<Step>) {
  var state = State {}, model = Model { caps }, upcoming = List<ModelService>()
  for who, weekly_cap in caps {
    state.add_player("{who}", flautist(who + 1, weekly_cap: weekly_cap))
  }

  (now, manager) = (Moment.epoch(), Viewer { id: "maria", standing: :manager })
  for number, step in steps {
    match step {
      :schedule(day, hour, more_seats) => {
        start_hour = day * 24 + hour
        state.schedule("{number}", concert_at(monday + 1h * start_hour), now)
        state.add_seats("{number}", [Need { ..flute_need, count: 1 + more_seats }], now)
        state.rotate("{number}", now)
        upcoming.push(ModelService { id: number, start_hour, seats: 1 + more_seats })
        for _ in 0..=more_seats { model.call_next(number, start_hour) }
      }
      :decline(which, who) => {
        id = upcoming.get(which)?.id else continue
        found = model.calls.find_where(
          each => each.service == id and each.player == who and not each.is_declined
        ) else continue
        state.decline(manager, "{id}", "{who}", now)
        model.calls[found].is_declined = true
        model.call_next(id, model.calls[found].start_hour)
      }
      :reinstate(which, who) => {
        // The model's seats are all alike, so it asks for an empty one if there is one.
        chosen = upcoming.get(which) else continue
        empty = state.roster_of("{chosen.id}").empty_seats.last()?.seat else 1
        expect try_reinstating(edit state, "{chosen.id}", empty, "{who}", now)
          == model.reinstate(chosen, who)
      }
      :cancel(which) => {
        if which >= upcoming.size { continue }
        id = upcoming.remove(which).id
        state.cancel("{id}", now)
        model.calls.retain(each => each.service != id)
      }
      :move(which, day, hour) => {
        (chosen, start_hour) = (upcoming.get(which) else continue, day * 24 + hour)
        refusal = model.move(chosen, start_hour)
        expect try_moving(edit state, "{chosen.id}", monday + 1h * start_hour) == refusal
        if refusal == "" { upcoming[which].start_hour = start_hour }
      }
      :rotate_again(which) => {
        ModelService { id, start_hour, seats } = upcoming.get(which) else continue
        state.rotate("{id}", now)
        taken = model.calls.count(each => each.service == id and not each.is_declined)
        for _ in taken..seats { model.call_next(id, start_hour) }
      }
    }

    stored = state.calls.all().to_list().map(((key, made)) => (key, not made.is_booked()))
    expect stored
      == model.calls.map(each => (("{each.service}", "{each.player}"), each.is_declined)).sorted()
  }
}

// ## Declining and being booked again

// One of three seats: a plain one, one that doubles piccolo, and one that doubles alto flute.
type SeatNumber = Int where 1 <= it <= 3
type Change = decline | book_in(SeatNumber)

test "however often someone is booked again, they're paid once, for the seat that they end up in" (
  role: player.Role,
  changes: List<Change>,
) {
  var state = State {}
  instruments: player.Instruments = ["flute", "piccolo", "alto flute"]
  state.add_player("ann", flautist(role: role, instruments: instruments, weekly_cap: 1))
  state.set_rate("piccolo", 35.50)
  state.set_rate("alto flute", 40)
  (before, after) = (Moment.epoch(), Moment.epoch() + 24h)
  state.schedule("gala", concert_at(9h), before)
  needs = [flute_need, piccolo_need, Need { ..flute_need, doubles: ["alto flute"] }]
  state.add_seats("gala", needs, before)

  manager = Viewer { id: "maria", standing: :manager }
  if role is :member {
    state.rotate("gala", before)
  } else {
    state.book_substitute("gala", 3, "ann")
  }

  state.decline(manager, "gala", "ann", after)

  day = time.Date { year: 1970, month: 1, day: 1 }
  var held: SeatNumber? = none
  for change in changes {
    match change {
      :decline => {
        state.decline(manager, "gala", "ann", after)
        held = none
      }
      :book_in(number) => {
        _ = try_reinstating(edit state, "gala", number, "ann", after)

        // Her role allows just one of these.
        state.book_substitute("gala", number, "ann") catch _ {}
        held = held else number
      }
    }

    earned = state.statement_of("ann", Period { from: day, to: day }, after)
    expect earned.fees.map(fee => "{fee.amount}").join(" ")
      == ["", "35.50", "40.00"][(held else 1) - 1]
  }
}

// ## Lists by time

type StartHour = Int where 0 <= it < 120
type Diary = List<(StartHour, time.Offset)> where it.size <= 12

// Ann, a member, and Sam, a substitute, double at each service. A service's id is its hour.
fn both_doubling_at(diary: [(StartHour, time.Offset)]) -> State {
  var state = State {}
  ann = flautist(instruments: ["flute", "piccolo"], weekly_cap: 100)
  state.add_player("ann", ann)
  state.add_player("sam", Player { ..ann, name: "Sam", role: :substitute })
  state.set_rate("piccolo", 30)

  now = Moment.epoch() - 1h
  for (hour, offset) in diary {
    (id, starts) = ("{hour}", Moment.epoch() + 1h * hour)
    when = Slot { starts, ends: starts + 1h, offset }
    state.schedule(id, Service { ..concert_at(1h * hour), slot: when }, now)
    state.add_seats(id, [Need { ..piccolo_need, count: 2 }], now)
    state.book_substitute(id, 1, "sam")
    state.rotate(id, now)
    state.accept(Viewer { id: "ann", standing: :member }, id, "ann", now)
  }

  state
}

fn all_pages(page_at: fn(Str) -> store.Page<Text>) -> List<Text> {
  var items = List<Text>(), cursor = ""
  loop {
    page = page_at(cursor)
    items.extend(page.items)
    cursor = page.next else return items
  }
}

test "each list has just the period's services, in order of time" (
  drawn: Diary,
  first_day: Few,
  more_days: Few,
  more_per_page: Few,
) {
  var diary = drawn.sorted_by(each => each.0)
  diary.dedup_by(each => each.0)
  state = both_doubling_at(diary)

  period = Period {
    from: time.Date { year: 1970, month: 1, day: 1 + first_day },
    to: time.Date { year: 1970, month: 1, day: 1 + first_day + more_days },
  }

  expected = diary
    .filter(((hour, offset)) => {
      period.from <= time.date(Moment.epoch() + 1h * hour + 1m * offset) <= period.to
    })
    .map(each => "{each.0}")

  limit = 1 + more_per_page
  for viewer in [state.viewer_for("ann", 0), state.viewer_for("sam", 0)] {
    expect expected == all_pages(cursor => {
      page = state.schedule_page(viewer, period, cursor, limit)
      store.Page { items: page.items.map(each => each.0), next: page.next }
    })

    expect expected == all_pages(cursor => {
      page = state.calls_page(viewer, viewer.id, period, cursor, limit) else panic("it's their own")
      store.Page { items: page.items.map(each => each.service_id), next: page.next }
    })

    earned = state.statement_of(viewer.id, period, Moment.epoch() + 120h)
    expect expected == earned.fees.map(fee => fee.service)
  }
}

// ## Sharing out the doubling seats

test "members who all play the piccolo have equal shares of its seat at 120 services" {
  (members, plain_seats) = (each(1..=6), each(0..=4))
  var state = State {}
  state.set_rate("piccolo", 35.50)
  for rank in 1..=members {
    state.add_player("{rank}", flautist(rank, instruments: ["flute", "piccolo"]))
  }

  needs = List.filled(plain_seats, flute_need) + [piccolo_need]
  for day in 1..=120 {
    state.schedule("{day}", concert_at(24h * day), Moment.epoch())
    state.add_seats("{day}", needs, Moment.epoch())
    state.rotate("{day}", Moment.epoch())
  }

  doubling = state.calls.all().to_list().filter(((_, made)) => made.seat.is_doubling())
  for rank in 1..=members {
    expect doubling.count(((key, _)) => key.1 == "{rank}") == 120 / members
  }
}
