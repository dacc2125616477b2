// Compares one section's rota with a plain model, which shares no code with it. The model keeps a
// list of every call in the order that they were made.
import ./samples { concert_at, flautist, flute_need, monday }

type Day = Int where 0 <= it <= 8     // from a Monday
type Hour = Int where 20 <= it <= 26  // so that some services run into the next day or week
type Few = Int where 0 <= it <= 3

type Step =
  | schedule(day: Day, hour: Hour, more_seats: Few)
  | decline(Few, Few)
  | reinstate(Few, Few)
  | cancel(Few)
  | move(Few, day: Day, hour: Hour)
  | rotate_again(Few)

data ModelService { id: Int, start_hour: Int, seats: Int }
data ModelCall { service: Int, player: Int, start_hour: Int, is_declined: Bool = false }
data Model { caps: [Few; 4], calls: List<ModelCall> = [] }

// Why the player has no room for a service at that hour, or "" if they have.
fn Model.obstacle(self, who: Int, start_hour: Int) -> Text {
  booked = @calls.filter(each => each.player == who and not each.is_declined)
  if booked.any(each => (each.start_hour - start_hour).abs() < 3) { return "busy" }
  in_week = booked.count(each => each.start_hour / 168 == start_hour / 168)
  if in_week < @caps[who] { "" } else { "at_weekly_cap" }
}

// Returns the refusal, or "". The call keeps its place in the list, so no turn is used.
fn Model.reinstate(edit self, service: ModelService, who: Int) -> Text {
  taken = @calls.count(each => each.service == service.id and not each.is_declined)
  if taken == service.seats { return "seat_taken" }

  found = @calls.find_where(
    each => each.service == service.id and each.player == who and each.is_declined
  ) else return "not_declined"
  refusal = @obstacle(who, service.start_hour)
  if refusal == "" { @calls[found].is_declined = false }
  refusal
}

// Returns the refusal, or "". The calls keep their places in the list, so no turn is used.
fn Model.move(edit self, service: ModelService, start_hour: Int) -> Text {
  without = Model { caps: @caps, calls: @calls.filter(each => each.service != service.id) }
  obstacles = @calls
    .filter(each => each.service == service.id and not each.is_declined)
    .map(each => without.obstacle(each.player, start_hour))
  for refusal in ["busy", "at_weekly_cap"] {
    if obstacles.has(refusal) { return refusal }
  }

  for edit made in @calls {
    if made.service == service.id { made.start_hour = start_hour }
  }

  ""
}

fn Model.call_next(edit self, service: Int, start_hour: Int) {
  able = [0, 1, 2, 3].filter(who => {
    not @calls.any(each => each.player == who and each.service == service)
      and @obstacle(who, start_hour) == ""
  })

  next = able.min_by(who => @calls.find_last_where(each => each.player == who) else -1) else return
  @calls.push(ModelCall { service, player: next, start_hour })
}

// Returns the code of the refusal, or "" if there's none.
fn try_reinstating(
  edit state: State,
  service_id: Str,
  seat_number: Int,
  player_id: Str,
  now: Moment,
) -> Text {
  state.reinstate(service_id, seat_number, player_id, now) catch refusal { return refusal.code }
  ""
}

// Returns the code of the refusal, or "" if there's none.
fn try_moving(edit state: State, service_id: Str, start: Duration) -> Text {
  _ = state.edit_service(service_id, concert_at(start), Moment.epoch()) catch refusal {
    return refusal.code
  }

  ""
}

test "the rota calls the same players as the plain model" (caps: [Few; 4], steps: List<Step>) {
  var state = State {}, model = Model { caps }, upcoming = List<ModelService>()
  for who, weekly_cap in caps {
    state.add_player("{who}", flautist(who + 1, weekly_cap: weekly_cap))
  }

  (now, manager) = (Moment.epoch(), Viewer { id: "maria", standing: :manager })
  for number, step in steps {
    match step {
      :schedule(day, hour, more_seats) => {
        start_hour = day * 24 + hour
        state.schedule("{number}", concert_at(monday + 1h * start_hour), now)
        state.add_seats("{number}", [Need { ..flute_need, count: 1 + more_seats }], now)
        state.rotate("{number}", now)
        upcoming.push(ModelService { id: number, start_hour, seats: 1 + more_seats })
        for _ in 0..=more_seats { model.call_next(number, start_hour) }
      }
      :decline(which, who) => {
        id = upcoming.get(which)?.id else continue
        found = model.calls.find_where(
          each => each.service == id and each.player == who and not each.is_declined
        ) else continue
        state.decline(manager, "{id}", "{who}", now)
        model.calls[found].is_declined = true
        model.call_next(id, model.calls[found].start_hour)
      }
      :reinstate(which, who) => {
        // The model's seats are all alike, so it asks for an empty one if there is one.
        chosen = upcoming.get(which) else continue
        empty = state.roster_of("{chosen.id}").empty_seats.last()?.seat else 1
        expect try_reinstating(edit state, "{chosen.id}", empty, "{who}", now)
          == model.reinstate(chosen, who)
      }
      :cancel(which) => {
        if which >= upcoming.size { continue }
        id = upcoming.remove(which).id
        state.cancel("{id}", now)
        model.calls.retain(each => each.service != id)
      }
      :move(which, day, hour) => {
        (chosen, start_hour) = (upcoming.get(which) else continue, day * 24 + hour)
        refusal = model.move(chosen, start_hour)
        expect try_moving(edit state, "{chosen.id}", monday + 1h * start_hour) == refusal
        if refusal == "" { upcoming[which].start_hour = start_hour }
      }
      :rotate_again(which) => {
        ModelService { id, start_hour, seats } = upcoming.get(which) else continue
        state.rotate("{id}", now)
        taken = model.calls.count(each => each.service == id and not each.is_declined)
        for _ in taken..seats { model.call_next(id, start_hour) }
      }
    }

    stored = state.calls.all().to_list().map(((key, made)) => (key, not made.is_booked()))
    expect stored
      == model.calls.map(each => (("{each.service}", "{each.player}"), each.is_declined)).sorted()
  }
}
