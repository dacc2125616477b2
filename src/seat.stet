// A seat at a service: what's played in it, and what that earns for doubling.
import json { Json }
import server/store
import ./label { Label, upgrade_label_v2 }
import ./older_rows { SeatV2 }
import ./player { Player }

pub type Money = Decimal(2)
pub type Rate = Money where 0 <= it <= 1_000_000

pub type Doubles = List<Label> where it.size <= 8, "must list at most 8 instruments"

// `doubles` are played as well as `instrument`. There's one fee for them all.
pub data Seat { section: Label, instrument: Label, doubles: Doubles, doubling_fee: Rate }
  where doubles.size > 0 or doubling_fee == 0

pub Seat is Json

pub fn Seat.is_doubling(self) -> Bool { not @doubles.is_empty() }

pub fn Seat.is_playable_by(self, musician: Player) -> Bool {
  claim result
    == (musician.instruments.has(@instrument)
      and every double in @doubles { musician.instruments.has(double) })

  musician.instruments.has(@instrument) and @doubles.all(double => musician.instruments.has(double))
}

// `listed` has just those of its instruments that the musician doesn't play, in any order.
pub spec fn Seat.are_lacked_by(self, listed: [Label], musician: Player) -> Bool {
  (every each in listed {
    (each == @instrument or @doubles.has(each)) and not musician.instruments.has(each)
  })
    and (musician.instruments.has(@instrument) or listed.has(@instrument))
    and every double in @doubles { musician.instruments.has(double) or listed.has(double) }
}

// Those of its instruments that the musician doesn't play: the main one, and then the doubles.
pub fn Seat.lacked_by(self, musician: Player) -> List<Label> {
  claim @are_lacked_by(result, musician)

  // So no part goes unplayed without a warning, and there's no false alarm.
  claim result.is_empty() == @is_playable_by(musician)

  var lacked = List<Label>()
  if not musician.instruments.has(@instrument) { lacked.push(@instrument) }
  for double in @doubles {
    if not musician.instruments.has(double) { lacked.push_unique(double) }
  }

  lacked
}

// The highest of the doubles' rates, 0 if there are no doubles, or none if one has no rate.
pub fn doubling_fee(doubles: [Label], rates: Map<Text, Rate>) -> Rate? {
  claim (result is not none) == every double in doubles { rates.has(double) }
  claim if doubles.is_empty() { result is some(fee) and fee == 0 }
  claim if result is some(fee) {
    every double in doubles { rates.get(double) is some(rate) and rate <= fee }
  }

  // Several rates are never added up.
  claim if result is some(fee) and not doubles.is_empty() {
    any double in doubles { rates.get(double) == some(fee) }
  }

  var highest: Rate = 0
  for double in doubles { highest = max(highest, try rates.get(double)) }
  highest
}

// Versions 1 and 2 are in older_rows.stet.
pub Seat is store.Row {
  version = 3
  fn upgrade(take old: SeatV2) -> Seat {
    Seat {
      section: upgrade_label_v2(old.section),
      instrument: upgrade_label_v2(old.instrument),
      doubles: old.doubles.map(each => upgrade_label_v2(each)),
      doubling_fee: old.doubling_fee,
    }
  }
}
