// A rehearsal or a concert. Each counts as one service.
import ./player { Name }
import ./slot { Slot }

pub type Kind = rehearsal | concert

// `seats_added` numbers its seats, so that a number is never used twice.
pub data Service {
  title: Name,
  kind: Kind,
  venue: Name,
  slot: Slot,
  seats_added: Int = 0,
  programme: Text? = none,
}
