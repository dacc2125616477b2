// Who sits where at a service. A seat's number says what's played in it, and a chair's number says
// where its player sits in the section, which goes by rank and not by who was called first.
import format { Flat }
import json { Json }
import ./call { Call, Status }
import ./player { Player, Role }
import ./seat { Seat }

pub data Occupant { id: Text, player: Player, call: Call }

pub data Chair {
  chair: Int,
  player: Text,
  name: Text,
  role: Role,
  rank: Int,
  status: Status,
  seat: Int,
  part: Flat<Seat>,
}

pub data EmptySeat { seat: Int, part: Flat<Seat> }
pub data Section { section: Text, chairs: List<Chair> }
pub data Roster { sections: List<Section>, empty_seats: List<EmptySeat> }
pub Roster is Json

// The sections are in the order that they were asked for.
pub fn arrange(seats: [(Int, Seat)], occupants: [Occupant]) -> Roster {
  claim every each in result.sections { is_in_ranked_order(each.chairs) }

  var names = List<Text>(), empty_seats = List<EmptySeat>()
  for (number, wanted) in seats {
    names.push_unique(wanted.section)
    if not occupants.any(each => each.call.seat_number == number) {
      empty_seats.push(EmptySeat { seat: number, part: Flat(wanted) })
    }
  }

  var sections = List<Section>()
  for name in names {
    chairs = seat_by_rank(occupants.filter(each => each.call.seat.section == name))
    sections.push(Section { section: name, chairs })
  }

  Roster { sections, empty_seats }
}

// Members sit ahead of substitutes, and otherwise nobody sits ahead of someone who outranks them.
spec fn is_in_ranked_order(chairs: [Chair]) -> Bool {
  every back in 0..chairs.size {
    chairs[back].chair == back + 1 and every front in 0..back {
      if chairs[front].role == chairs[back].role {
        chairs[front].rank <= chairs[back].rank
      } else {
        chairs[front].role is :member
      }
    }
  }
}

// Players of equal rank sit in the order of their names.
fn seat_by_rank(occupants: [Occupant]) -> List<Chair> {
  claim is_in_ranked_order(result) and result.size == occupants.size

  ranked = occupants.sorted_by(
    each => (each.player.role is :substitute, each.player.rank, each.player.name[..])
  )
  List.filled_by(ranked.size, at => ranked[at].in_chair(at + 1))
}

fn Occupant.in_chair(self, chair: Int) -> Chair {
  Chair {
    chair,
    player: @id,
    name: @player.name,
    role: @player.role,
    rank: @player.rank,
    status: @call.status,
    seat: @call.seat_number,
    part: Flat(@call.seat),
  }
}

pub fn Roster.only_chair_of(self, player_id: Str) -> Roster {
  claim every each in result.sections {
    every chair in each.chairs { chair.player == player_id }
  }

  sections = @sections
    .map(each => Section { ..each, chairs: each.chairs.filter(chair => chair.player == player_id) })
    .filter(each => not each.chairs.is_empty())

  Roster { sections, empty_seats: [] }
}
