// When a service takes place.
import time

pub const longest_service = 24h

// `offset` is the minutes by which the hall's clock is ahead of UTC. It decides the service's day
// and week, so those are right across a clock change and on tour.
pub data Slot { starts: Moment, ends: Moment, offset: time.Offset }
  where starts < ends and ends - starts <= longest_service

// Returns none unless it ends after it starts, and within 24 hours.
pub fn Slot.between(starts: Moment, ends: Moment, offset: time.Offset) -> Slot? {
  if starts < ends and ends - starts <= longest_service {
    Slot { starts, ends, offset }
  } else {
    none
  }
}

// Services that are back to back don't overlap.
pub fn Slot.overlaps(self, other: Slot) -> Bool {
  claim result == (max(@starts, other.starts) < min(@ends, other.ends))

  @starts < other.ends and other.starts < @ends
}

pub fn Slot.has_begun(self, now: Moment) -> Bool { now >= @starts }

// The local day on which it starts, counted as `Date.day_number` counts.
pub fn Slot.day(self) -> Int { (@starts.ms() + @offset * 60_000).floor_div(86_400_000) }

// The local week in which it starts. Day 0 is a Thursday, and each week begins on a Monday.
pub fn Slot.week(self) -> Int { (@day() + 3).floor_div(7) }

// The days from `from` to `to`, including both.
pub data Period { from: time.Date, to: time.Date }

pub fn Period.has(self, when: Slot) -> Bool {
  // So a list in order of time only has to look between these two times.
  claim if result { @earliest_start() <= when.starts <= @latest_start() }

  @from.day_number() <= when.day() <= @to.day_number()
}

// A hall's clock is less than a day from UTC.
pub fn Period.earliest_start(self) -> Moment { @from.start_of_day() - 24h }
pub fn Period.latest_start(self) -> Moment { @to.start_of_day() + 48h }
