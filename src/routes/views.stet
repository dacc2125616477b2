// What replies show of a service.
import json { Json }
import ../service { Kind, Service }
import ./times { local_text }

pub data ServiceView {
  id: Text,
  title: Text,
  kind: Kind,
  venue: Text,
  starts: Text,
  ends: Text,
  programme: Text?,
}

pub ServiceView is Json

pub fn service_view(id: Str, service: Service) -> ServiceView {
  Service { title, kind, venue, slot, programme, .. } = service
  (starts, ends) = (local_text(slot.starts, slot.offset), local_text(slot.ends, slot.offset))
  ServiceView { id, title, kind, venue, starts, ends, programme }
}
