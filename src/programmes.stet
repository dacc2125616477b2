// How services are put together in a programme, and given their seats.
part of state

pub fn State.make_programme(
  edit self,
  id: Str,
  take new: Programme,
  service_ids: ServiceIds,
  now: Moment,
) {
  chosen =
    service_ids.map(each => error.check_field("services", @services.get(each), "has an unknown id"))
  for each in chosen { check_upcoming(each.slot, now) }
  for each in chosen { check_outside_programme(each) }
  if chosen.any(each => each.seats_added > 0) {
    fail error.conflict("one of the services has had seats of its own", code: "has_seats")
  }

  for later, each in chosen {
    if chosen[..later].any(earlier => earlier.slot.overlaps(each.slot)) {
      fail error.conflict("two of the services overlap", code: "overlap")
    }
  }

  @programmes.insert(id, new)
  for each in service_ids {
    invariant every other: Text {
      @services.row(other)?.slot == (old @services).row(other)?.slot
    }

    _ = @services.update(each, found => found.programme = id)
  }
}

fn check_outside_programme(found: Service) {
  if found.programme is not none {
    fail error.conflict("the service is in a programme", code: "in_programme")
  }
}

pub fn State.add_programme_seats(edit self, id: Str, needs: [Need], now: Moment) {
  claim @only_adds_seats(old self)

  remaining = @remaining(id, now)

  // Their counts differ only if the clock has been set back.
  var last_number = 0
  for (_, each) in @services_in(id) { last_number = max(last_number, each.seats_added) }
  for each in remaining { @enter_seats(each.service_id, needs, last_number) }
}

pub fn State.remove_programme_seat(edit self, id: Str, seat_number: Int, now: Moment) {
  remaining = @remaining(id, now)
  _ = @seat_in(remaining, seat_number)
  for each in remaining { @delete_seat(each.service_id, seat_number) }
}

fn State.seat_in(self, occasions: [Occasion], seat_number: Int) -> Seat {
  error.found(occasions.filter_map(each => @seats.get((each.service_id, seat_number))).first())
}

// Those of a programme's services that haven't begun. It fails if there are none.
fn State.remaining(self, programme_id: Str, now: Moment) -> Occasions {
  claim succeeds == any service_id: Text { @is_remaining(programme_id, service_id, now) }
  claim if succeeds { @are_remaining(result, programme_id, now) }

  services = @services_in(programme_id)
  if services.is_empty() { fail error.not_found() }

  upcoming = services.filter(((_, each)) => not each.slot.has_begun(now))
  if upcoming.is_empty() {
    fail error.conflict("all of its services have begun", code: "begun")
  }

  Occasions.of(upcoming.map(((service_id, each)) => Occasion { service_id, slot: each.slot }))
    else panic("services that overlap aren't put in one programme")
}

// A programme's services, in order of time. There are none if the id is unknown.
fn State.services_in(self, programme_id: Str) -> List<(Text, Service)> {
  claim every (service_id, found) in result {
    @services.row(service_id) == found and found.programme is some(id) and id == programme_id
  }

  claim every service_id: Text {
    if @services.row(service_id) is some(found)
        and found.programme is some(id)
        and id == programme_id {
      result.has((service_id, found))
    }
  }

  claim every later in 0..result.size, earlier in 0..later {
    result[earlier].0 != result[later].0
      and result[earlier].1.slot.starts <= result[later].1.slot.starts
  }

  @services
    .all_with_key(it => it.programme, programme_id)
    .to_list()
    .sorted_by(((_, each)) => each.slot.starts)
}

// ## Terms for the claims above

// The service is in that programme, and hasn't begun.
spec fn State.is_remaining(self, programme_id: Str, service_id: Str, now: Moment) -> Bool {
  @services.row(service_id) is some(found)
    and found.programme is some(id)
    and id == programme_id
    and now < found.slot.starts
}

// These are just the programme's remaining services, with their true times.
spec fn State.are_remaining(self, occasions: [Occasion], programme_id: Str, now: Moment) -> Bool {
  (every each in occasions {
    @is_remaining(programme_id, each.service_id, now)
      and @services.row(each.service_id)?.slot == each.slot
  })
    and every service_id: Text {
      if @is_remaining(programme_id, service_id, now) {
        occasions.any(each => each.service_id == service_id)
      }
    }
}
