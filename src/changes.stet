// How a manager changes the players, the rates and the schedule.
part of state

pub fn State.add_player(edit self, id: Str, take new: Player) { @players.insert(id, new) }

pub fn State.change_player(
  edit self,
  id: Str,
  change: fn(Player) -> Player fails error.Error,
) -> Player {
  changed = change(error.found(@players.get(id)))
  @players.put(id, changed)
  changed
}

// A player has one token at most, so this ends the one that they had.
pub fn State.set_token(edit self, player_id: Str, hash: Str) {
  if not @players.has(player_id) { fail error.not_found() }
  @tokens.put(player_id, hash)
}

pub fn State.revoke_token(edit self, player_id: Str) {
  if not @players.has(player_id) { fail error.not_found() }
  @tokens.remove(player_id)
}

pub fn State.schedule(edit self, id: Str, take new: Service, now: Moment) {
  check_in_future(new.slot, now)
  @services.insert(id, new)
}

fn check_in_future(when: Slot, now: Moment) {
  if when.has_begun(now) {
    fail error.with_field(error.bad_request("a service has to start in the future"), "starts")
  }
}

pub fn State.set_rate(edit self, instrument: Label, rate: Rate) { @rates.put(instrument, rate) }

// What has been played is a record, so its seats are fixed once it begins.
fn State.upcoming_service(self, id: Str, now: Moment) -> Service {
  found = error.found(@services.get(id))
  check_upcoming(found.slot, now)
  found
}

fn check_upcoming(when: Slot, now: Moment) {
  if when.has_begun(now) { fail error.conflict("the service has begun", code: "begun") }
}

const max_seats = 300

pub type SeatCount = Int where 1 <= it <= max_seats

// A need for `count` players, who each play the same instruments.
pub data Need { section: Label, instrument: Label, doubles: Doubles = [], count: SeatCount = 1 }

pub fn State.add_seats(edit self, service_id: Str, needs: [Need], now: Moment) {
  found = @upcoming_service(service_id, now)
  check_outside_programme(found)
  @enter_seats(service_id, needs, found.seats_added)
}

// Numbers them from just after `last_number`. Each seat's fee is fixed here, so a later change of
// rates doesn't alter what a player was offered.
fn State.enter_seats(edit self, service_id: Str, needs: [Need], last_number: Int) {
  claim @only_adds_seats(old self)

  var changed = Service { ..error.found(@services.get(service_id)), seats_added: last_number }
  if @seats.count_under(service_id) + needs.sum(need => Int(need.count)) > max_seats {
    fail error.conflict("a service has at most {max_seats} seats", code: "too_many_seats")
  }

  rates = @rates.all().to_map()
  for Need { section, instrument, doubles, count } in needs {
    error.check(not doubles.has(instrument), "a seat can't double on its own instrument")
    doubling_fee = seat.doubling_fee(doubles, rates)
      else fail error.conflict("set a rate for each doubled instrument first", code: "no_rate")

    for _ in 0..count {
      changed.seats_added += 1
      @seats.insert((service_id, changed.seats_added), Seat {
        section,
        instrument,
        doubles,
        doubling_fee,
      })
    }
  }

  @services.put(service_id, changed)
}

// Its calls go too, so everyone who was called has their time and their turn back.
pub fn State.cancel(edit self, service_id: Str, now: Moment) {
  canceled = @upcoming_service(service_id, now)
  _ = @calls.remove_range(:under(service_id))
  _ = @seats.remove_range(:under(service_id))
  @services.remove(service_id)

  // A programme goes with its last service.
  if canceled.programme is some(id) and @services.count_by(it => it.programme, id) == 0 {
    @programmes.remove(id)
  }
}

pub fn State.remove_seat(edit self, service_id: Str, seat_number: Int, now: Moment) {
  check_outside_programme(@upcoming_service(service_id, now))
  if not @seats.has((service_id, seat_number)) { fail error.not_found() }
  @delete_seat(service_id, seat_number)
}

// Whoever had the seat has their time and their turn back.
fn State.delete_seat(edit self, service_id: Str, seat_number: Int) {
  if @calls.find(it => it.seat, (service_id, seat_number)) is some((key, _)) { @calls.remove(key) }
  @seats.remove((service_id, seat_number))
}
