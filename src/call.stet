// A player's booking for one service.
import ./seat { Seat }
import ./slot { Slot }

pub type Status = called | accepted | declined

// It repeats its seat and its service's slot, so that calls can be indexed by them. A seat is never
// edited, and moving a service moves its calls. `turn` puts all calls in order, for the rotation.
pub data Call { seat_number: Int, seat: Seat, slot: Slot, status: Status, turn: Int }

// A call that's still unanswered holds its seat and the player's time, as an accepted one does.
pub fn Call.is_booked(self) -> Bool { @status is not :declined }
