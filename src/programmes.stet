// How services are put together in a programme, and booked as a whole.
part of state

pub fn State.make_programme(
  edit self,
  id: Str,
  take new: Programme,
  service_ids: ServiceIds,
  now: Moment,
) {
  chosen =
    service_ids.map(each => error.check_field("services", @services.get(each), "has an unknown id"))
  for each in chosen { check_upcoming(each.slot, now) }
  for each in chosen { check_outside_programme(each) }
  if chosen.any(each => each.seats_added > 0) {
    fail error.conflict("one of the services has had seats of its own", code: "has_seats")
  }

  for later, each in chosen {
    if chosen[..later].any(earlier => earlier.slot.overlaps(each.slot)) {
      fail error.conflict("two of the services overlap", code: "overlap")
    }
  }

  @programmes.insert(id, new)
  for each in service_ids { _ = @services.update(each, found => found.programme = id) }
}

fn check_outside_programme(found: Service) {
  if found.programme is not none {
    fail error.conflict("the service is in a programme", code: "in_programme")
  }
}

// A programme's services, in order of time. There are none if the id is unknown.
fn State.services_in(self, programme_id: Str) -> List<(Text, Service)> {
  @services
    .all_with_key(it => it.programme, programme_id)
    .to_list()
    .sorted_by(((_, each)) => each.slot.starts)
}
