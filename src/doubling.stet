// Decides which of the members whom a run calls get its doubling seats. It only has them trade
// seats, so it can't change who is called.
import ./matching { can_take, Candidate, Holders, is_in_turn, Vacancy }

pub spec fn has_same_players(holders: [Size?], was: [Size?]) -> Bool {
  every place: Size { holders.has(some(place)) == was.has(some(place)) }
}

// Moves players out of plain seats, until as many doubling seats are filled as can be.
//
// `offer.in_order` has already put the doubling seats first, but that isn't enough. If Ann takes
// the piccolo seat and only she plays the alto flute, then Bea gets a plain seat, and the alto
// flute is left empty until they both move. Nor could this replace that order, since it counts all
// doubling seats alike.
pub fn fill_seats(queue: [Candidate], seats: [Vacancy], edit holders: Holders) {
  proved require is_in_turn(holders, queue, seats)
  claim is_in_turn(holders, queue, seats) and has_same_players(holders, old holders)

  // A seat that one search has tried in vain is no use to the next, unless someone has moved since.
  var tried = List.filled(seats.size, false)
  for at, wanted in seats {
    if holders[at] is not none or not wanted.seat.is_doubling() { continue }
    if find_doubler(at, queue, seats, edit holders, edit tried) {
      tried = List.filled(seats.size, false)
    }
  }
}

// Fills the empty seat from a plain one, or from a doubling seat that can itself be filled in this
// way. It leaves alone the seats that are marked in `tried`.
// allow(may-not-terminate): each level marks another seat, so it goes no deeper than there are seats.
fn find_doubler(
  empty: Size,
  queue: [Candidate],
  seats: [Vacancy],
  edit holders: Holders,
  edit tried: List<Bool>,
) -> Bool {
  proved require is_in_turn(holders, queue, seats) and empty < seats.size and holders[empty] is none
  claim is_in_turn(holders, queue, seats) and has_same_players(holders, old holders)
  claim result or holders == old holders

  tried[empty] = true
  for from in 0..seats.size {
    invariant holders == old holders

    place = holders[from] else continue
    if tried[from] or not can_take(queue[place], seats[empty]) { continue }

    trade(from, empty, queue, seats, edit holders)
    if not seats[from].seat.is_doubling() { return true }
    if find_doubler(from, queue, seats, edit holders, edit tried) { return true }
    trade(from, empty, queue, seats, edit holders)
  }

  false
}

// No two players could swap a doubling seat and a plain one, so that the doubling went to someone
// who has waited longer for it, or has waited as long and is ahead in the queue.
pub spec fn is_shared_fairly(holders: [Size?], queue: [Candidate], seats: [Vacancy]) -> Bool {
  every doubling in 0..seats.size, plain in 0..seats.size {
    if seats[doubling].seat.doubles.size > 0
        and seats[plain].seat.doubles.size == 0
        and holders.get(doubling) is some(some(doubler))
        and holders.get(plain) is some(some(other))
        and queue.get(doubler) is some(a)
        and queue.get(other) is some(b)
        and can_take(a, seats[plain])
        and can_take(b, seats[doubling]) {
      a.last_doubling < b.last_doubling or (a.last_doubling == b.last_doubling and doubler < other)
    }
  }
}

pub fn share_out(queue: [Candidate], seats: [Vacancy], edit holders: Holders) {
  proved require is_in_turn(holders, queue, seats)
  claim is_in_turn(holders, queue, seats) and has_same_players(holders, old holders)
  claim is_shared_fairly(holders, queue, seats)

  // One swap can make another possible. Each gives a doubling seat to someone who has a better
  // claim to it, so they come to an end.
  loop {
    if not swap_once_round(queue, seats, edit holders) { return }
  }
}

// Tries each doubling seat against each plain one, and returns whether anyone swapped.
fn swap_once_round(queue: [Candidate], seats: [Vacancy], edit holders: Holders) -> Bool {
  proved require is_in_turn(holders, queue, seats)
  claim is_in_turn(holders, queue, seats) and has_same_players(holders, old holders)
  claim result or is_shared_fairly(holders, queue, seats)

  var has_swapped = false
  for doubling in 0..seats.size {
    invariant is_in_turn(holders, queue, seats) and has_same_players(holders, old holders)
    invariant has_swapped
      or every a in 0..doubling, b in 0..seats.size { not should_swap(a, b, queue, seats, holders) }

    for plain in 0..seats.size {
      invariant has_swapped or every a in 0..doubling, b in 0..seats.size {
        not should_swap(a, b, queue, seats, holders)
      }

      invariant has_swapped
        or every b in 0..plain { not should_swap(doubling, b, queue, seats, holders) }

      if should_swap(doubling, plain, queue, seats, holders) {
        trade(doubling, plain, queue, seats, edit holders)
        has_swapped = true
      }
    }
  }

  has_swapped
}

fn should_swap(
  doubling: Size,
  plain: Size,
  queue: [Candidate],
  seats: [Vacancy],
  holders: [Size?],
) -> Bool {
  seats[doubling].seat.is_doubling()
    and not seats[plain].seat.is_doubling()
    and holders[doubling] is some(doubler)
    and holders[plain] is some(other)
    and (queue[other].last_doubling, other) < (queue[doubler].last_doubling, doubler)
    and can_take(queue[other], seats[doubling])
    and can_take(queue[doubler], seats[plain])
}

// Whoever has either seat moves to the other.
fn trade(a: Size, b: Size, queue: [Candidate], seats: [Vacancy], edit holders: Holders) {
  proved require is_in_turn(holders, queue, seats) and a < seats.size and b < seats.size
  proved require if holders[a] is some(place) { can_take(queue[place], seats[b]) }
  proved require if holders[b] is some(place) { can_take(queue[place], seats[a]) }
  claim is_in_turn(holders, queue, seats) and has_same_players(holders, old holders)

  holders.swap(a, b)
}
