// Gives seats to a queue of players. Taking one seat at a time isn't enough: it could put the only
// piccolo player in a plain flute seat, and then report the piccolo seat empty. So each player in
// turn gets a seat if those ahead of them can be moved around to make room.
import ./player { Player }
import ./seat { Seat }

// For each seat, the place in the queue of the player who has it.
pub type Holders = List<Size?>

// `room` and `demand` have a number for each of the services that are being filled. `room` is how
// many more services the player can take on in that one's week, or 0 if they can't play that one.
// `demand` is how many the seat would give them in that week, or 0 if it isn't offered at that one.
// `last_turn` numbers the player's latest call, and `last_doubling` their latest that doubles. Each
// is 0 if they've had none.
pub data Candidate { id: Text, player: Player, room: List<Int>, last_turn: Int, last_doubling: Int }
pub data Vacancy { seat: Seat, demand: List<Int> }

pub fn can_take(who: Candidate, wanted: Vacancy) -> Bool {
  claim result
    == (fits(who.player, wanted.seat) and every at in 0..wanted.demand.size {
      at < who.room.size and wanted.demand[at] <= who.room[at]
    })

  for at, needed in wanted.demand {
    if at >= who.room.size or needed > who.room[at] { return false }
  }

  fits(who.player, wanted.seat)
}

pub fn fits(musician: Player, wanted: Seat) -> Bool {
  // The claims below and the code both call this, so only this claim would notice a slip in it.
  claim result == (musician.section == wanted.section and wanted.is_playable_by(musician))

  musician.section == wanted.section and wanted.is_playable_by(musician)
}

// Each seat's holder is one of the first `count` players, can take that seat, and has no other.
spec fn is_sound(holders: [Size?], queue: [Candidate], seats: [Vacancy], count: Int) -> Bool {
  holders.size == seats.size and count <= queue.size and every at in 0..seats.size {
    if holders[at] is some(place) {
      place < count
        and can_take(queue[place], seats[at])
        and every other in 0..seats.size { other == at or holders[other] != some(place) }
    }
  }
}

spec fn are_filled(marked: [Bool], holders: [Size?]) -> Bool {
  marked.size == holders.size and every at in 0..marked.size {
    if marked[at] { holders[at] is not none }
  }
}

// `closed_from` gives each seat a place in the queue, from which on nobody could be let into it.
// Someone ahead of that place has the seat, and can only move to seats that close no later.
spec fn are_closed(
  closed_from: [Int],
  holders: [Size?],
  queue: [Candidate],
  seats: [Vacancy],
) -> Bool {
  closed_from.size == seats.size and every at in 0..seats.size {
    if closed_from[at] < queue.size {
      holders.get(at) is some(some(holder))
        and holder < closed_from[at]
        and every other in 0..seats.size {
          if can_take(queue[holder], seats[other]) { closed_from[other] <= closed_from[at] }
        }
    }
  }
}

// Each of the first `count` players has a seat, or can only take those that are closed to them.
spec fn are_seated_or_shut_out(
  closed_from: [Int],
  holders: [Size?],
  queue: [Candidate],
  seats: [Vacancy],
  count: Int,
) -> Bool {
  closed_from.size == seats.size and count <= queue.size and every place in 0..count {
    holders.has(some(place)) or every at in 0..seats.size {
      if can_take(queue[place], seats[at]) { closed_from[at] <= place }
    }
  }
}

// Someone is left out only if every seat that they can take went to a player ahead of them. It's
// put in a way that stays true when those who are seated trade seats.
pub spec fn is_in_turn(holders: [Size?], queue: [Candidate], seats: [Vacancy]) -> Bool {
  is_sound(holders, queue, seats, queue.size) and any closed_from: [Int] {
    are_closed(closed_from, holders, queue, seats)
      and are_seated_or_shut_out(closed_from, holders, queue, seats, queue.size)
  }
}

pub fn fill(queue: [Candidate], seats: [Vacancy]) -> Holders {
  claim is_in_turn(result, queue, seats)

  var holders = Holders.filled(seats.size, none)

  // The seats that a search has failed to free. No later search could free them either.
  var settled = List.filled(seats.size, false)
  spec var closed_from = range_list(0, seats.size).map(_ => Int(queue.size))
  for place in 0..queue.size {
    // The players so far are seated soundly, and those who were left out can't be let in later.
    invariant is_sound(holders, queue, seats, place) and are_filled(settled, holders)
    invariant are_closed(closed_from, holders, queue, seats)
    invariant are_seated_or_shut_out(closed_from, holders, queue, seats, place)
    invariant every at in 0..seats.size {
      if settled[at] { closed_from[at] < place } else { closed_from[at] == queue.size }
    }

    var tried = copy settled
    if not find_seat(place, queue, seats, edit holders, edit tried, place + 1) {
      spec closed_from = range_list(0, seats.size).map(at => {
        if tried[at] and not settled[at] { Int(place) } else { closed_from[at] }
      })

      settled = tried
    }
  }

  holders
}

// Seats the player at `place`, by moving others to other seats if need be. It leaves alone the
// seats that are marked in `tried`, and changes no holder if it returns false.
// allow(may-not-terminate): each level marks another seat, so it goes no deeper than there are seats.
fn find_seat(
  place: Size,
  queue: [Candidate],
  seats: [Vacancy],
  edit holders: Holders,
  edit tried: List<Bool>,
  count: Size,
) -> Bool {
  proved require is_sound(holders, queue, seats, count) and are_filled(tried, holders)
  proved require place < count and not holders.has(some(place))
  claim is_sound(holders, queue, seats, count) and are_filled(tried, holders)
  claim every at in 0..seats.size {
    if (old tried)[at] { tried[at] and holders[at] == (old holders)[at] }
  }

  claim if result {
    holders.has(some(place))
      and every holder in old holders { holder is none or holders.has(holder) }
  } else {
    holders == old holders and every at in 0..seats.size {
      if can_take(queue[place], seats[at]) { tried[at] }
    }
  }

  // If it fails, the holders of the seats that it tried have nowhere else to go either.
  claim result or every at in 0..seats.size, other in 0..seats.size {
    if tried[at]
        and not (old tried)[at]
        and holders[at] is some(holder)
        and can_take(queue[holder], seats[other]) {
      tried[other]
    }
  }

  for at in 0..seats.size {
    if holders[at] is none and can_take(queue[place], seats[at]) {
      holders[at] = place
      return true
    }
  }

  for at in 0..seats.size {
    if tried[at] or not can_take(queue[place], seats[at]) { continue }

    moved = holders[at] else panic("the first loop takes any empty seat that fits")
    tried[at] = true
    holders[at] = place
    if find_seat(moved, queue, seats, edit holders, edit tried, count) { return true }
    holders[at] = moved
  }

  false
}
