// A seat, and the services at which it's offered to one player.
import ./matching { Vacancy }
import ./seat { Seat }
import ./slot { Slot }

pub data Occasion { service_id: Text, slot: Slot }

// Services that one player could play all of.
pub type Occasions = List<Occasion>
  where every later in 0..it.size, earlier in 0..later {
    it[earlier].service_id != it[later].service_id and not it[earlier].slot.overlaps(it[later].slot)
  }

// Whoever takes it plays the whole gap. A service's own routes offer a gap of just that service.
pub data Offer { seat_number: Int, seat: Seat, gap: Occasions }

// How much of that week's cap it would take to play them all.
pub fn count_in_week(gap: [Occasion], week: Int) -> Int {
  gap.count(each => each.slot.week() == week)
}

// `occasions` are all of the services that are being filled.
pub fn Offer.vacancy(self, occasions: [Occasion]) -> Vacancy {
  Vacancy {
    seat: @seat,
    demand: occasions.map(each => if @gap.has(each) {
      count_in_week(@gap, each.slot.week())
    } else {
      0
    }),
  }
}

// Each of these numbered seats once, in the order to offer them. Those with doubles come first,
// since it's harder to find a substitute for them.
pub fn in_order(seats: [(Int, Seat)]) -> List<(Int, Seat)> {
  claim (every each in seats { result.has(each) }) and every each in result { seats.has(each) }
  claim every later in 0..result.size, earlier in 0..later { result[earlier] != result[later] }

  var different = List<(Int, Seat)>()
  for each in seats { different.push_unique(each) }
  different.sorted_by(((number, wanted)) => (-wanted.doubles.size, number))
}
