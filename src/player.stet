// What the orchestra knows about a player.
import json { Json }
import server/store
import ./label { Label, upgrade_label_v2 }
import ./older_rows { PlayerV2 }

pub type Name = Text
  where not it.is_blank() and it.char_count() <= 200, "must be 1 to 200 characters"

pub type Phone = Text where it.char_count() <= 40, "must be at most 40 characters"
pub type Instruments = List<Label> where 1 <= it.size <= 16, "must list 1 to 16 instruments"

// The lowest rank sits first.
pub type Rank = Int where 1 <= it <= 10_000
pub type WeeklyCap = Int where 0 <= it <= 100

pub type Role = member | substitute

pub data Player {
  name: Name,
  role: Role,
  section: Label,
  rank: Rank,
  instruments: Instruments,
  weekly_cap: WeeklyCap,
  phone: Phone = "",
}

pub Player is Json

// Versions 1 and 2 are in older_rows.stet.
pub Player is store.Row {
  version = 3
  fn upgrade(take old: PlayerV2) -> Player {
    Player {
      name: old.name,
      role: old.role,
      section: upgrade_label_v2(old.section),
      rank: old.rank,
      instruments: old.instruments.map(each => upgrade_label_v2(each)),
      weekly_cap: old.weekly_cap,
      phone: old.phone,
    }
  }
}
