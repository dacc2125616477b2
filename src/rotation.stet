// Decides whom to call. Whoever was called longest ago is next, and someone who's skipped keeps
// their place.
import ./matching { fits, Holders }
import ./player { Player }
import ./seat { Seat }
import ./slot { Slot }

// `diary` has the services that they're booked for, in the weeks around the one being filled.
// `last_turn` numbers their latest call, and is 0 if they've had none.
pub data Candidate { id: Text, player: Player, diary: List<Slot>, last_turn: Int }

pub type Obstacle = busy | at_weekly_cap

// Why they can't take on a service at this time, if they can't. It applies to substitutes too.
pub fn Candidate.obstacle(self, wanted: Slot) -> Obstacle? {
  claim (result is none) == has_room(self, wanted)

  if @diary.any(booked => booked.overlaps(wanted)) { return :busy }
  if @diary.count(booked => booked.week() == wanted.week()) >= @player.weekly_cap {
    return :at_weekly_cap
  }

  none
}

// With one more service, they wouldn't be in two places at once, or be over their cap.
pub spec fn has_room(candidate: Candidate, wanted: Slot) -> Bool {
  (every booked in candidate.diary { booked.ends <= wanted.starts or wanted.ends <= booked.starts })
    and candidate.diary.count(booked => booked.week() == wanted.week()) + 1
      <= candidate.player.weekly_cap
}

// `first` was called longer ago, or else neither has been called and `second` doesn't outrank them.
pub spec fn may_go_before(first: Candidate, second: Candidate) -> Bool {
  first.last_turn < second.last_turn
    or (first.last_turn == second.last_turn and first.player.rank <= second.player.rank)
}

pub spec fn are_different_people(candidates: [Candidate]) -> Bool {
  every later in 0..candidates.size, earlier in 0..later {
    candidates[earlier].id != candidates[later].id
  }
}

// The members who can take this service, with the next in turn first. Of those who have never been
// called, the higher ranked goes first.
fn line_up(candidates: [Candidate], wanted: Slot) -> List<Candidate> {
  claim every each in result {
    candidates.has(each) and each.player.role is :member and has_room(each, wanted)
  }

  claim every each in candidates {
    if each.player.role is :member and has_room(each, wanted) { result.has(each) }
  }

  claim every later in 0..result.size, earlier in 0..later {
    may_go_before(result[earlier], result[later])
  }

  claim if are_different_people(candidates) { are_different_people(result) }

  candidates
    .filter(each => each.player.role is :member and each.obstacle(wanted) is none)
    .sorted_by(each => (each.last_turn, each.player.rank))
}

// `holders` gives each seat's player as a place in `queue`, or none if the seat stays empty.
pub data Plan { queue: List<Candidate>, holders: Holders }

pub fn plan(candidates: [Candidate], wanted: Slot, seats: [Seat]) -> Plan {
  claim result.holders.size == seats.size

  // Whoever is chosen is a qualified member who is free and under their cap.
  claim every at in 0..seats.size {
    if result.holders[at] is some(place) {
      result.queue.get(place) is some(chosen)
        and candidates.has(chosen)
        and chosen.player.role is :member
        and fits(chosen.player, seats[at])
        and has_room(chosen, wanted)
    }
  }

  // Every such member is in the queue.
  claim every each in candidates {
    if each.player.role is :member and has_room(each, wanted) { result.queue.has(each) }
  }

  // Nobody gets two seats.
  claim if are_different_people(candidates) {
    every at in 0..seats.size, other in 0..at {
      if result.holders[at] is some(place) and result.holders[other] is some(other_place) {
        result.queue[place].id != result.queue[other_place].id
      }
    }
  }

  // The queue is in order of turn, and then of rank.
  claim every later in 0..result.queue.size, earlier in 0..later {
    may_go_before(result.queue[earlier], result.queue[later])
  }

  // If someone in it is left out, no seat that they fit is empty, or went to anyone behind them.
  claim every place in 0..result.queue.size, at in 0..seats.size {
    if not result.holders.has(some(place)) and fits(result.queue[place].player, seats[at]) {
      result.holders[at] is some(holder)
        and may_go_before(result.queue[holder], result.queue[place])
    }
  }

  queue = line_up(candidates, wanted)
  holders = matching.fill(queue.map(each => each.player), seats)
  Plan { queue, holders }
}
