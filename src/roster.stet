// Who sits where at a service. A seat's number says what's played in it, and a chair's number says
// where its player sits in the section, which goes by rank and not by who was called first.
import format { Flat }
import json { Json }
import text_search
import ./call { Call, Status }
import ./label { Label }
import ./player { Player, Role }
import ./seat { Seat }

pub data Occupant { id: Text, player: Player, call: Call }

pub data Chair {
  chair: Int,
  player: Text,
  name: Text,
  role: Role,
  rank: Int,
  status: Status,
  seat: Int,
  part: Flat<Seat>,
  lacks: List<Label>,
}

pub data EmptySeat { seat: Int, part: Flat<Seat> }
pub data Section { section: Text, chairs: List<Chair> }
pub data Roster { sections: List<Section>, empty_seats: List<EmptySeat> }
pub Roster is Json

// The sections are in the order that they were asked for.
pub fn arrange(seats: [(Int, Seat)], occupants: [Occupant]) -> Roster {
  claim every each in result.sections { is_in_ranked_order(each.chairs) }

  // Each section that has a seat is listed once.
  claim every (_, wanted) in seats { result.sections.any(each => each.section == wanted.section) }
  claim every later in 0..result.sections.size, earlier in 0..later {
    result.sections[earlier].section != result.sections[later].section
  }

  // It has one chair for each of its occupants, with their true details, and no other.
  claim every each in result.sections {
    seats_just(each.chairs, occupants.filter(who => who.call.seat.section == each.section))
  }

  // So nobody who has one of the seats is left out.
  claim every who in occupants {
    if seats.has((who.call.seat_number, who.call.seat)) {
      result.sections.any(each => each.chairs.any(chair => chair.player == who.id))
    }
  }

  // The empty seats are just those that nobody has.
  claim result.empty_seats.map(each => (each.seat, each.part.value))
    == seats.filter(((number, _)) => occupants.all(who => who.call.seat_number != number))

  sections = section_names(seats).map(name => Section {
    section: name,
    chairs: seat_by_rank(occupants.filter(each => each.call.seat.section == name)),
  })

  var empty_seats = List<EmptySeat>()
  for (number, wanted) in seats {
    if not occupants.any(each => each.call.seat_number == number) {
      empty_seats.push(EmptySeat { seat: number, part: Flat(wanted) })
    }
  }

  Roster { sections, empty_seats }
}

fn section_names(seats: [(Int, Seat)]) -> List<Text> {
  claim every (_, wanted) in seats { result.has(wanted.section) }
  claim every later in 0..result.size, earlier in 0..later { result[earlier] != result[later] }

  var names = List<Text>()
  for (_, wanted) in seats { names.push_unique(wanted.section) }
  names
}

// Members sit ahead of substitutes, and otherwise nobody sits ahead of someone who outranks them.
pub spec fn is_in_ranked_order(chairs: [Chair]) -> Bool {
  every back in 0..chairs.size {
    chairs[back].chair == back + 1 and every front in 0..back {
      if chairs[front].role == chairs[back].role {
        chairs[front].rank <= chairs[back].rank
      } else {
        chairs[front].role is :member
      }
    }
  }
}

pub spec fn Chair.shows(self, who: Occupant) -> Bool {
  @player == who.id
    and @name == who.player.name
    and @role == who.player.role
    and @rank == who.player.rank
    and @status == who.call.status
    and @seat == who.call.seat_number
    and @part.value == who.call.seat
    and who.call.seat.are_lacked_by(@lacks, who.player)
}

pub spec fn has_nobody_twice(chairs: [Chair]) -> Bool {
  every back in 0..chairs.size, front in 0..back { chairs[front].player != chairs[back].player }
}

pub spec fn are_different_people(occupants: [Occupant]) -> Bool {
  every later in 0..occupants.size, earlier in 0..later {
    occupants[earlier].id != occupants[later].id
  }
}

spec fn seats_just(chairs: [Chair], occupants: [Occupant]) -> Bool {
  chairs.size == occupants.size
    and (has_nobody_twice(chairs) or not are_different_people(occupants))
    and (every who in occupants { chairs.any(chair => chair.shows(who)) })
    and every chair in chairs { occupants.any(who => chair.shows(who)) }
}

// Players of equal rank sit in the order of their names.
fn seat_by_rank(occupants: [Occupant]) -> List<Chair> {
  claim is_in_ranked_order(result) and seats_just(result, occupants)

  ranked = occupants.sorted_by(
    each => (each.player.role is :substitute, each.player.rank, text_search.fold(each.player.name))
  )
  List.filled_by(ranked.size, at => ranked[at].in_chair(at + 1))
}

fn Occupant.in_chair(self, chair: Int) -> Chair {
  Chair {
    chair,
    player: @id,
    name: @player.name,
    role: @player.role,
    rank: @player.rank,
    status: @call.status,
    seat: @call.seat_number,
    part: Flat(@call.seat),
    lacks: @call.seat.lacked_by(@player),
  }
}

pub spec fn Roster.has_chair(self, section: Str, chair: Chair) -> Bool {
  @sections.any(each => each.section == section and each.chairs.has(chair))
}

pub fn Roster.only_chair_of(self, player_id: Str) -> Roster {
  claim result.empty_seats.is_empty()
  claim every each in result.sections {
    not each.chairs.is_empty() and every chair in each.chairs {
      chair.player == player_id and @has_chair(each.section, chair)
    }
  }

  claim every each in @sections {
    every chair in each.chairs {
      chair.player != player_id or result.has_chair(each.section, chair)
    }
  }

  sections = @sections
    .map(each => Section { ..each, chairs: each.chairs.filter(chair => chair.player == player_id) })
    .filter(each => not each.chairs.is_empty())

  Roster { sections, empty_seats: [] }
}
