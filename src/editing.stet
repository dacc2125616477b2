// How a service is corrected.
part of state

// It fails if the service is unknown or has begun, so those come ahead of any fault in the edit.
pub fn State.service_to_edit(self, _manager: Staff<Text>, id: Str, now: Moment) -> Service {
  @upcoming_service(id, now)
}

// Gives the service the title, kind and venue of `new`, and returns it as it now is.
pub fn State.edit_service(edit self, id: Str, new: Service, now: Moment) -> Service {
  current = @upcoming_service(id, now)
  edited = Service { ..current, title: new.title, kind: new.kind, venue: new.venue }
  @services.put(id, edited)
  edited
}
