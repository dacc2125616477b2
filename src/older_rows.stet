// Players and seats as earlier versions stored them. They differ from today's only in how their
// instruments and sections may be spelled. Stored rows are still read by them, so they mustn't
// change.
import server/store
import ./label { LabelV1, LabelV2, upgrade_label_v1 }
import ./player { Name, Phone, Rank, Role, WeeklyCap }
import ./seat { Rate }

// ## Players

type InstrumentsV1 = List<LabelV1> where 1 <= it.size <= 16

data PlayerV1 {
  name: Name,
  role: Role,
  section: LabelV1,
  rank: Rank,
  instruments: InstrumentsV1,
  weekly_cap: WeeklyCap,
  phone: Phone = "",
}

type InstrumentsV2 = List<LabelV2> where 1 <= it.size <= 16

pub data PlayerV2 {
  name: Name,
  role: Role,
  section: LabelV2,
  rank: Rank,
  instruments: InstrumentsV2,
  weekly_cap: WeeklyCap,
  phone: Phone = "",
}

pub PlayerV1 is store.Row

pub PlayerV2 is store.Row {
  version = 2
  fn upgrade(take old: PlayerV1) -> PlayerV2 {
    PlayerV2 {
      name: old.name,
      role: old.role,
      section: upgrade_label_v1(old.section),
      rank: old.rank,
      instruments: old.instruments.map(each => upgrade_label_v1(each)),
      weekly_cap: old.weekly_cap,
      phone: old.phone,
    }
  }
}

// ## Seats

type DoublesV1 = List<LabelV1> where it.size <= 8

data SeatV1 { section: LabelV1, instrument: LabelV1, doubles: DoublesV1, doubling_fee: Rate }
  where doubles.size > 0 or doubling_fee == 0

type DoublesV2 = List<LabelV2> where it.size <= 8

pub data SeatV2 { section: LabelV2, instrument: LabelV2, doubles: DoublesV2, doubling_fee: Rate }
  where doubles.size > 0 or doubling_fee == 0

pub SeatV1 is store.Row

pub SeatV2 is store.Row {
  version = 2
  fn upgrade(take old: SeatV1) -> SeatV2 {
    SeatV2 {
      section: upgrade_label_v1(old.section),
      instrument: upgrade_label_v1(old.instrument),
      doubles: old.doubles.map(each => upgrade_label_v1(each)),
      doubling_fee: old.doubling_fee,
    }
  }
}
