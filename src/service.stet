// A rehearsal or a concert. Each counts as one service.
import ./player { Name }
import ./slot { Slot }

pub type Kind = rehearsal | concert

pub data Service { title: Name, kind: Kind, venue: Name, slot: Slot }
