// Compares programmes with a plain model of the rules in README.md and NOTES.md, which shares no
// code with the rota. It keeps a list of every call in the order that they were made.
import ./samples { concert_at, flautist, flute_need, monday, piccolo_need }

// Players 0 to 3 are members, in order of rank, and 4 is a substitute.
type Who = Int where 0 <= it <= 4
type Cap = Int where 0 <= it <= 4
type Which = Int where 0 <= it <= 1
type ServiceNumber = Int where 0 <= it <= 6
type SeatNumber = Int where 1 <= it <= 3

// Hours from a Monday. Programme 0 has the first four, from Saturday to Tuesday. Two of programme
// 1's clash with those, and one of them does so across the end of the week.
const first_hours = [139, 167, 187, 211, 115, 168, 210]

// A service is moved to within a few hours of where one of them began, or a week after that.
type Shift = Int where -3 <= it <= 3

fn hour_near(service: ServiceNumber, shift: Shift, is_week_later: Bool) -> Int {
  first_hours[service] + shift + if is_week_later { 168 } else { 0 }
}

type ProgrammeStep =
  | add_seat(Which, has_piccolo: Bool)
  | remove_seat(Which, SeatNumber)
  | rotate(Which)
  | accept(Which, Who)
  | decline(Which, Who)
  | phone(Which, SeatNumber)
  | decline_one(ServiceNumber, Who)
  | rotate_one(ServiceNumber)
  | reinstate(ServiceNumber, SeatNumber, Who)
  | cancel(ServiceNumber)
  | move(ServiceNumber, near: ServiceNumber, shift: Shift, is_week_later: Bool)
  | set_cap(Who, Cap)
  | wait_a_day

data PlainCall { service: Int, player: Int, seat: Int, has_piccolo: Bool, status: Status }
data PlainSeat { service: Int, number: Int, has_piccolo: Bool }

// One seat, at each of the services that it's offered for.
type PlainGap = List<PlainSeat>

data PlainRota {
  caps: [Cap; 5],
  plays_piccolo: [Bool; 5],
  hour: Int = 100,
  services: List<Int> = [0, 1, 2, 3, 4, 5, 6],
  hours: [Int; 7] = first_hours,
  seats_added: [Int; 2] = [0, 0],
  seats: List<PlainSeat> = [],
  calls: List<PlainCall> = [],
}

fn PlainRota.remaining(self, which: Int) -> List<Int> {
  @services.filter(service => service / 4 == which and @hour < @hours[service])
}

fn PlainRota.holder(self, wanted: PlainSeat) -> Int? {
  @calls.first_where(each => {
    each.service == wanted.service and each.seat == wanted.number and each.status is not :declined
  })?.player
}

fn PlainRota.empty_seats(self, services: [Int]) -> List<PlainSeat> {
  @seats.filter(each => services.has(each.service) and @holder(each) is none)
}

// Why the player can't play all of it, or "" if they can.
fn PlainRota.obstacle(self, who: Int, gap: PlainGap) -> Text {
  if gap[0].has_piccolo and not @plays_piccolo[who] { return "unqualified" }

  booked = @calls
    .filter(each => each.player == who and each.status is not :declined)
    .map(each => @hours[each.service])
  wanted = gap.map(each => @hours[each.service])
  if wanted.any(a => booked.any(b => (a - b).abs() < 3)) { return "busy" }
  if wanted.any(a => (booked + wanted).count(b => b / 168 == a / 168) > @caps[who]) {
    return "at_weekly_cap"
  }

  ""
}

fn PlainRota.can_take(self, who: Int, gap: PlainGap) -> Bool {
  @obstacle(who, gap) == ""
    and not @calls.any(made => made.player == who and gap.any(each => each.service == made.service))
}

// Tries every way to give each of these players a gap of their own.
fn PlainRota.can_all_sit(self, players: [Int], gaps: [PlainGap]) -> Bool {
  first = players.first() else return true
  for at, gap in gaps {
    if @can_take(first, gap) and @can_all_sit(players[1..], gaps[..at] + gaps[at + 1..]) {
      return true
    }
  }

  false
}

// Each player in turn who can sit along with those chosen before.
fn PlainRota.choose(self, queue: [Int], gaps: [PlainGap]) -> List<Int> {
  var chosen = List<Int>()
  for who in queue {
    if @can_all_sit(chosen + [who], gaps) { chosen.push(who) }
  }

  chosen
}

fn PlainRota.book(edit self, who: Int, gap: PlainGap, status: Status) {
  @calls.retain(made => made.player != who or not gap.any(each => each.service == made.service))
  for PlainSeat { service, number, has_piccolo } in gap {
    @calls.push(PlainCall { service, player: who, seat: number, has_piccolo, status })
  }
}

// The rules say who is called, but not always to which seat. So each of them gets the one that
// `real` gave them, so long as they can take it, nobody else has, and the seating is fair.
fn PlainRota.run(edit self, offered: [PlainSeat], real: State) {
  var gaps = offered.group_by(each => each.number).values()
  queue = [0, 1, 2, 3].sorted_by(who => @calls.find_last_where(each => each.player == who) else -1)
  chosen = @choose(queue, gaps)

  var given = List<PlainGap>()
  for who in chosen {
    at = gaps.find_where(gap => {
      @can_take(who, gap)
        and real.calls.get(("{gap[0].service}", "{who}"))?.seat_number == gap[0].number
    }) else panic("player {who} should have been called")

    given.push(gaps.remove(at))
  }

  // No seating could have more doublers than if the plain seats weren't there.
  piccolos = (given + gaps).filter(gap => gap[0].has_piccolo)
  expect given.count(gap => gap[0].has_piccolo) == @choose(chosen, piccolos).size

  @check_doubling_is_shared(chosen, given)
  for place, who in chosen { @book(who, given[place], :called) }
}

// `chosen` are in order of turn, and `given` has the gap of each.
fn PlainRota.check_doubling_is_shared(self, chosen: [Int], given: [PlainGap]) {
  last_doubled = chosen.map(
    who => @calls.find_last_where(each => each.player == who and each.has_piccolo) else -1
  )
  for doubler in 0..chosen.size {
    for other in 0..chosen.size {
      could_swap =
        @can_take(chosen[doubler], given[other]) and @can_take(chosen[other], given[doubler])
      if could_swap and given[doubler][0].has_piccolo and not given[other][0].has_piccolo {
        expect (last_doubled[doubler], doubler) < (last_doubled[other], other)
      }
    }
  }
}

// Returns the refusal, or "".
fn PlainRota.answer(edit self, services: [Int], who: Int, status: Status, real: State) -> Text {
  if not @calls.any(each => each.player == who and services.has(each.service)) {
    return "not_found"
  }

  held = @seats.filter(each => services.has(each.service) and @holder(each) == who)
  if held.is_empty() and status is :accepted { return "declined" }
  for edit made in @calls {
    if made.player == who and held.any(each => each.service == made.service) {
      made.status = status
    }
  }

  if status is :declined {
    @run(held.filter(each => @hour < @hours[each.service]), real)
  }

  ""
}

// Returns the refusal, or "". A declined call keeps its place in the list, so it uses no more
// turns.
fn PlainRota.reinstate(edit self, service: Int, number: Int, who: Int) -> Text {
  wanted = @seats.first_where(each => each.service == service and each.number == number)
    else return "not_found"
  if @holder(wanted) is not none { return "seat_taken" }

  own = @calls.find_where(each => each.service == service and each.player == who)
  may_ask = if own is some(at) { @calls[at].status is :declined } else { @hour >= @hours[service] }
  if who == 4 or not may_ask { return "not_declined" }

  refusal = @obstacle(who, [wanted])
  if refusal != "" { return refusal }

  made = PlainCall {
    service,
    player: who,
    seat: number,
    has_piccolo: wanted.has_piccolo,
    status: :accepted,
  }

  if own is some(at) { @calls[at] = made } else { @calls.push(made) }
  ""
}

// Returns the refusal, or "". A call has no time of its own here, so none has to be changed.
fn PlainRota.move(edit self, service: Int, hour: Int) -> Text {
  if hour <= @hour { return "starts" }

  others = @services.filter(each => each != service)
  clashing = others.filter(each => (@hours[each] - hour).abs() < 3)
  if clashing.any(each => each / 4 == service / 4) { return "overlap" }

  booked = @calls.filter(each => each.status is not :declined)
  players = booked.filter(each => each.service == service).map(each => each.player)
  if booked.any(each => players.has(each.player) and clashing.has(each.service)) { return "busy" }

  in_week = booked.filter(each => @hours[each.service] / 168 == hour / 168)
  if @hours[service] / 168 != hour / 168
      and players.any(who => in_week.count(each => each.player == who) >= @caps[who]) {
    return "at_weekly_cap"
  }

  @hours[service] = hour
  ""
}

// Takes a step that acts on these remaining services, and returns the refusal, or "".
fn PlainRota.take_step(edit self, step: ProgrammeStep, services: [Int], real: State) -> Text {
  if step is :remove_seat(_, number) | :phone(_, number) {
    if not @seats.any(each => each.number == number and services.has(each.service)) {
      return "not_found"
    }
  }

  match step {
    :add_seat(which, has_piccolo) => {
      if services.any(service => @seats.count(each => each.service == service) >= 300) {
        return "too_many_seats"
      }

      @seats_added[which] += 1
      for service in services {
        @seats.push(PlainSeat { service, number: @seats_added[which], has_piccolo })
      }

      @run(@empty_seats(services), real)
    }
    :remove_seat(_, number) => {
      @seats.retain(each => each.number != number or not services.has(each.service))
      @calls.retain(
        each => each.seat != number or not services.has(each.service) or each.status is :declined
      )
    }
    :rotate(_) | :rotate_one(_) => @run(@empty_seats(services), real)
    :accept(_, who) => return @answer(services, who, :accepted, real)
    :decline(_, who) | :decline_one(_, who) => return @answer(services, who, :declined, real)
    :reinstate(service, number, who) => return @reinstate(service, number, who)
    :phone(_, number) => {
      gap = @empty_seats(services).filter(each => each.number == number)
      refusal: Text = if gap.is_empty() { "seat_taken" } else { @obstacle(4, gap) }
      if refusal == "" { @book(4, gap, :accepted) }
      return refusal
    }
    :cancel(service) => {
      @services.retain(each => each != service)
      @seats.retain(each => each.service != service)
      @calls.retain(each => each.service != service)
    }
    :move(service, near, shift, is_week_later) =>
      return @move(service, hour_near(near, shift, is_week_later))
    :set_cap(who, cap) => @caps[who] = cap
    :wait_a_day => @hour += 24
  }

  ""
}

// Returns the refusal, or "".
fn PlainRota.follow(edit self, step: ProgrammeStep, real: State) -> Text {
  match step {
    :add_seat(which, _)
        | :remove_seat(which, _)
        | :rotate(which)
        | :accept(which, _)
        | :decline(which, _)
        | :phone(which, _) => {
      if not @services.any(service => service / 4 == which) { return "not_found" }
      if @remaining(which).is_empty() { "begun" } else { @take_step(step, @remaining(which), real) }
    }
    :rotate_one(service) | :cancel(service) | :move(service, _, _, _) => {
      if not @services.has(service) { return "not_found" }
      if @hour >= @hours[service] { "begun" } else { @take_step(step, [service], real) }
    }
    :decline_one(service, _) | :reinstate(service, _, _) => @take_step(step, [service], real)
    :set_cap(_, _) | :wait_a_day => @take_step(step, [], real)
  }
}

fn moment_at(hour: Int) -> Moment { Moment.epoch() + monday + 1h * hour }
fn concert_at_hour(hour: Int) -> Service { concert_at(monday + 1h * hour) }

fn two_programmes(caps: [Cap; 5], plays_piccolo: [Bool; 5]) -> State {
  var state = State {}
  state.set_rate("piccolo", 35.50)
  for who, weekly_cap in caps {
    state.add_player(
      "{who}",
      flautist(
        rank: who + 1,
        role: if who == 4 { :substitute } else { :member },
        instruments: if plays_piccolo[who] { ["flute", "piccolo"] } else { ["flute"] },
        weekly_cap: weekly_cap,
      ),
    )
  }

  for number, hour in first_hours {
    state.schedule("{number}", concert_at_hour(hour), moment_at(0))
  }

  state.make_programme("0", Programme { title: "Brahms" }, ["3", "0", "2", "1"], moment_at(0))
  state.make_programme("1", Programme { title: "Haydn" }, ["4", "5", "6"], moment_at(0))
  state
}

fn take_real_step(edit state: State, step: ProgrammeStep, now: Moment) {
  manager = Viewer { id: "maria", standing: :manager }
  match step {
    :add_seat(which, has_piccolo) => {
      need = if has_piccolo { piccolo_need } else { flute_need }
      state.add_programme_seats("{which}", [need], now)
      state.rotate_programme("{which}", now)
    }
    :remove_seat(which, number) => state.remove_programme_seat("{which}", number, now)
    :rotate(which) => state.rotate_programme("{which}", now)
    :accept(which, who) => state.accept_programme(manager, "{which}", "{who}", now)
    :decline(which, who) => state.decline_programme(manager, "{which}", "{who}", now)
    :phone(which, number) => state.book_programme_substitute("{which}", number, "4", now)
    :decline_one(service, who) => state.decline(manager, "{service}", "{who}", now)
    :rotate_one(service) => state.rotate("{service}", now)
    :reinstate(service, number, who) => state.reinstate("{service}", number, "{who}", now)
    :cancel(service) => state.cancel("{service}", now)
    :move(service, near, shift, is_week_later) => _ =
      state.edit_service("{service}", concert_at_hour(hour_near(near, shift, is_week_later)), now)
    :set_cap(who, cap) => _ = state.players.update("{who}", details => details.weekly_cap = cap)
    :wait_a_day => {}
  }
}

fn compare_with_model(caps: [Cap; 5], plays_piccolo: [Bool; 5], steps: [ProgrammeStep]) {
  var state = two_programmes(caps, plays_piccolo), model = PlainRota { caps, plays_piccolo }
  for step in steps {
    var refusal = ""
    take_real_step(edit state, step, moment_at(model.hour)) catch e {
      refusal = match e.status {
        400 => error.field_of(e)
        404 => "not_found"
        else => e.code
      }
    }

    expect refusal == model.follow(step, state)

    expect state.calls.all()
        .to_list()
        .map(((key, made)) => (key, made.seat_number, made.status.name))
      == model.calls
        .map(each => (("{each.service}", "{each.player}"), each.seat, each.status.name))
        .sorted()
    for ((service_id, _), made) in state.calls.all().to_list() {
      expect state.services.get(service_id)?.slot == made.slot
    }

    expect state.services.all().values().map(each => each.slot.starts)
      == model.services.map(service => moment_at(model.hours[service]))
    for which in 0..2 {
      expect state.programmes.has("{which}") == model.services.any(service => service / 4 == which)
    }
  }
}

test "programmes book the same players as the plain model" (
  caps: [Cap; 5],
  steps: List<ProgrammeStep>,
) {
  opening = [ProgrammeStep.add_seat(0, false), :add_seat(1, true), :add_seat(0, true)]
  compare_with_model(caps, [true, false, true, false, true], opening + steps)
}

test "a full programme refuses another seat as the plain model does, until one is removed" {
  var steps = List<ProgrammeStep>()
  for _ in 0..301 { steps.push(:add_seat(1, true)) }
  steps.extend([:remove_seat(1, 2), :add_seat(1, false), :add_seat(1, false)])
  steps.extend([:set_cap(1, 4), :rotate(1)])
  compare_with_model([0; 5], [true, false, true, false, true], steps)
}

type FewSeats = List<(Which, Bool)> where it.size <= 6
type FewSteps = List<ProgrammeStep> where it.size <= 20

// The seats are entered while every cap is 0, so that later runs offer several of them at once.
test "runs of several seats give out the doubling as the plain model does" (
  plays_piccolo: [Bool; 5],
  more_seats: FewSeats,
  steps: FewSteps,
  rotated_alone: [Bool; 7],
) {
  var all_steps = List<ProgrammeStep>()
  for which in 0..2 {
    all_steps.extend([:add_seat(which, false), :add_seat(which, true)])
  }

  for (which, has_piccolo) in more_seats { all_steps.push(:add_seat(which, has_piccolo)) }
  for who in 0..5 { all_steps.push(:set_cap(who, 4)) }
  all_steps.extend(steps)
  for service, is_alone in rotated_alone {
    if is_alone { all_steps.push(:rotate_one(service)) }
  }

  all_steps.extend([:rotate(0), :rotate(1)])
  compare_with_model([0; 5], plays_piccolo, all_steps)
}
