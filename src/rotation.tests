import ./label { Label }
import ./player { Rank }
import ./samples { flute }
import ./seat { Seat }

fn flautist(name: Str, rank: Rank, last_turn: Int = 0, room: Int = 8) -> Candidate {
  Candidate { id: name, player: samples.flautist(rank), room: [room], last_turn, last_doubling: 0 }
}

// Who is called for that many seats at one service. An empty seat is "-".
fn called(candidates: [Candidate], count: Size) -> List<Text> {
  made = plan(candidates, List.filled(count, Vacancy { seat: flute, demand: [1] }))
  made.holders.map(holder => if holder is some(place) { made.queue[place].id } else { "-" })
}

test "whoever has waited longest is called first, and rank settles a tie" {
  section = [flautist("ann", 1, last_turn: 7), flautist("cy", 3), flautist("bo", 2)]
  expect called(section, 2) == ["bo", "cy"]
  expect called(section, 4) == ["bo", "cy", "ann", "-"]
  expect called([], 1) == ["-"]
}

test "someone who has no room is skipped" {
  expect called([flautist("ann", 1, room: 0), flautist("bo", 2)], 1) == ["bo"]
  expect called([flautist("ann", 1, room: 1), flautist("bo", 2)], 1) == ["ann"]
}

test "the rotation never calls a substitute" {
  var sam = flautist("sam", 1)
  sam.player.role = :substitute
  expect called([sam], 1) == ["-"]
}

// ## Every way of seating those who are called

type Instrument = Int where 0 <= it <= 2
type Few = Int where 0 <= it <= 3

// Everyone plays the flute. Each may also play three other instruments, and be busy on one day.
data Member { extras: [Bool; 3], is_busy: Bool, last_doubling: Few }
data Part { double: Instrument?, is_on_busy_day: Bool }

const extra_names: List<Label> = ["piccolo", "alto flute", "bass flute"]

fn plan_for(members: [Member], parts: [Part]) -> Plan {
  candidates = List.filled_by(members.size, at => {
    Member { extras, is_busy, last_doubling } = members[at]
    var who = Candidate { ..flautist("{at}", at + 1), last_doubling }
    who.player.instruments += [0, 1, 2].filter(i => extras[i]).map(i => extra_names[i])
    who.room.push(if is_busy { 0 } else { 8 })
    who
  })

  plan(candidates, parts.map(part => {
    doubles: List<Label> = if part.double is some(i) { [extra_names[i]] } else { [] }
    Vacancy {
      seat: Seat { ..flute, doubles },
      demand: [1, if part.is_on_busy_day { 1 } else { 0 }],
    }
  }))
}

// The most doubling seats that any way of seating them all fills, or none if there's no way.
fn most_doubling(members: [Member], parts: [Part]) -> Int? {
  first = members.first() else return 0
  var counts = List<Int>()
  for at, part in parts {
    if (first.is_busy and part.is_on_busy_day) or (part.double is some(i) and not first.extras[i]) {
      continue
    }

    rest = most_doubling(members[1..], parts[..at] + parts[at + 1..]) else continue
    counts.push(if part.double is none { rest } else { rest + 1 })
  }

  counts.max()
}

test "a run fills as many doubling seats as any way of seating the same members" (
  members: [Member; 4],
  doubling_parts: [(Instrument, Bool); 4],
  plain_seats: Few,
) {
  parts = doubling_parts.map(((double, is_on_busy_day)) => Part { double, is_on_busy_day })
    + List.filled_by(plain_seats, at => Part { double: none, is_on_busy_day: at == 1 })
  holders = plan_for(members, parts).holders
  seated = holders.filter_map(holder => members[try holder])
  filled =
    List.filled_by(parts.size, at => holders[at] is not none and parts[at].double is not none)
  expect most_doubling(seated, parts) == filled.count(each => each)
}
