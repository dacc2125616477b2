// A seat, and the services at which it's offered to one player.
import ./call { Call }
import ./matching { Vacancy }
import ./seat { Seat }
import ./slot { Slot }

pub data Occasion { service_id: Text, slot: Slot }

// Services that one player could play all of.
pub type Occasions = List<Occasion>
  where every later in 0..it.size, earlier in 0..later {
    it[earlier].service_id != it[later].service_id and not it[earlier].slot.overlaps(it[later].slot)
  }

// A service's own routes do what a programme's do, for just that service.
pub fn one_service(service_id: Str, when: Slot) -> Occasions {
  [Occasion { service_id, slot: when }]
}

// Whoever takes it plays the whole gap.
pub data Offer { seat_number: Int, seat: Seat, gap: Occasions }

pub fn Offer.has_begun(self, now: Moment) -> Bool { @gap.any(each => each.slot.has_begun(now)) }

// How much of that week's cap it would take to play them all.
pub fn count_in_week(gap: [Occasion], week: Int) -> Int {
  gap.count(each => each.slot.week() == week)
}

pub spec fn share_of_week(gap: [Occasion], week: Int) -> Int {
  gap.count(each => each.slot.week() == week)
}

pub spec fn Offer.is_among(self, occasions: [Occasion]) -> Bool {
  not @gap.is_empty() and every each in @gap { occasions.has(each) }
}

// The call is for this seat, at one of the services in its gap.
pub spec fn Offer.is_met_by(self, service_id: Text, made: Call) -> Bool {
  made.seat_number == @seat_number
    and made.seat == @seat
    and @gap.any(each => each.service_id == service_id and each.slot == made.slot)
}

pub spec fn Offer.is_described_by(self, wanted: Vacancy, occasions: [Occasion]) -> Bool {
  wanted.seat == @seat and wanted.demand.size == occasions.size and every at in 0..occasions.size {
    wanted.demand[at]
      == if @gap.has(occasions[at]) { share_of_week(@gap, occasions[at].slot.week()) } else { 0 }
  }
}

// `occasions` are all of the services that are being filled.
pub fn Offer.vacancy(self, occasions: [Occasion]) -> Vacancy {
  claim @is_described_by(result, occasions)

  Vacancy {
    seat: @seat,
    demand: occasions.map(each => if @gap.has(each) {
      count_in_week(@gap, each.slot.week())
    } else {
      0
    }),
  }
}

// Each of these numbered seats once, in the order to offer them. Those with the most doubles come
// first, since it's hardest to find a substitute for them.
//
// The matching gives each player the first empty seat that they fit, so this order is where the
// seating starts from, and it's all that prefers two doubles to one. It can still leave a doubling
// seat empty where another seating would fill it, which `doubling.fill_seats` then puts right.
pub fn in_order(seats: [(Int, Seat)]) -> List<(Int, Seat)> {
  claim (every each in seats { result.has(each) }) and every each in result { seats.has(each) }
  claim every later in 0..result.size, earlier in 0..later { result[earlier] != result[later] }

  var different = List<(Int, Seat)>()
  for each in seats { different.push_unique(each) }
  different.sorted_by(((number, wanted)) => (-wanted.doubles.size, number))
}
