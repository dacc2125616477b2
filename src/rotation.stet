// Decides whom to call. Whoever was called longest ago is next, and someone who's skipped keeps
// their place.
import ./doubling
import ./matching { can_take, Candidate, Holders, Vacancy }

// `first` was called longer ago, or else neither has been called and `second` doesn't outrank them.
pub spec fn may_go_before(first: Candidate, second: Candidate) -> Bool {
  first.last_turn < second.last_turn
    or (first.last_turn == second.last_turn and first.player.rank <= second.player.rank)
}

pub spec fn are_different_people(candidates: [Candidate]) -> Bool {
  every later in 0..candidates.size, earlier in 0..later {
    candidates[earlier].id != candidates[later].id
  }
}

// The members, with the next in turn first. Of those who have never been called, the higher ranked
// goes first.
fn line_up(candidates: [Candidate]) -> List<Candidate> {
  claim every each in result { candidates.has(each) and each.player.role is :member }
  claim every each in candidates {
    if each.player.role is :member { result.has(each) }
  }

  claim every later in 0..result.size, earlier in 0..later {
    may_go_before(result[earlier], result[later])
  }

  claim if are_different_people(candidates) { are_different_people(result) }

  candidates
    .filter(each => each.player.role is :member)
    .sorted_by(each => (each.last_turn, each.player.rank))
}

// `holders` gives each seat's player as a place in `queue`, or none if the seat stays empty.
pub data Plan { queue: List<Candidate>, holders: Holders }

pub spec fn Plan.holder_of(self, at: Int) -> Candidate? {
  if @holders.get(at) is some(some(place)) { @queue.get(place) } else { none }
}

pub spec fn Plan.gives_nobody_two_seats(self) -> Bool {
  every at in 0..@holders.size, other in 0..at {
    if @holders[at] is some(place) and @holders[other] is some(other_place) {
      @queue.get(place) is some(a) and @queue.get(other_place) is some(b) and a.id != b.id
    }
  }
}

pub fn plan(candidates: [Candidate], seats: [Vacancy]) -> Plan {
  claim result.holders.size == seats.size

  // Whoever is chosen is a qualified member who is free and under their cap.
  claim every at in 0..seats.size {
    if result.holders[at] is some(place) {
      result.queue.get(place) is some(chosen)
        and candidates.has(chosen)
        and chosen.player.role is :member
        and can_take(chosen, seats[at])
    }
  }

  // Every member is in the queue.
  claim every each in candidates {
    if each.player.role is :member { result.queue.has(each) }
  }

  claim if are_different_people(candidates) { result.gives_nobody_two_seats() }

  // The queue is in order of turn, and then of rank.
  claim every later in 0..result.queue.size, earlier in 0..later {
    may_go_before(result.queue[earlier], result.queue[later])
  }

  // If someone in it is left out, no seat that they can take is empty, or went to anyone behind
  // them.
  claim every place in 0..result.queue.size, at in 0..seats.size {
    if not result.holders.has(some(place)) and can_take(result.queue[place], seats[at]) {
      result.holders[at] is some(holder)
        and may_go_before(result.queue[holder], result.queue[place])
    }
  }

  claim doubling.is_shared_fairly(result.holders, result.queue, seats)

  // Sharing out the doubling seats changes neither who is called nor the queue, which gives them
  // their turns.
  claim doubling.has_same_players(result.holders, matching.fill(result.queue, seats))

  queue = line_up(candidates)
  var holders = matching.fill(queue, seats)
  doubling.fill_seats(queue, seats, edit holders)
  doubling.share_out(queue, seats, edit holders)
  Plan { queue, holders }
}
