// Players, seats and services for the tests that don't need a server.
import ./player { Instruments, Player, Rank, Role, WeeklyCap }
import ./seat { Seat }
import ./service { Service }
import ./slot { Slot }
import ./state { Need }

pub fn flautist(
  rank: Rank = 1,
  role: Role = :member,
  instruments: Instruments = ["flute"],
  weekly_cap: WeeklyCap = 8,
) -> Player {
  Player { name: "Ann", role, section: "flutes", rank, instruments, weekly_cap }
}

pub const flute = Seat { section: "flutes", instrument: "flute", doubles: [], doubling_fee: 0 }
pub const flute_need = Need { section: "flutes", instrument: "flute" }
pub const piccolo_need = Need { ..flute_need, doubles: ["piccolo"] }

// The epoch is a Thursday, so the next week begins this long after it.
pub const monday = 96h

// Three hours, from that long after the epoch.
pub fn slot_at(start: Duration) -> Slot {
  Slot { starts: Moment.epoch() + start, ends: Moment.epoch() + start + 3h, offset: 0 }
}

pub fn concert_at(start: Duration) -> Service {
  Service { title: "Brahms 2", kind: :concert, venue: "Hall", slot: slot_at(start) }
}
