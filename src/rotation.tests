import ./player { Player, Rank }
import ./seat { Seat }

fn flautist(name: Str, rank: Rank, last_turn: Int = 0, room: Int = 8) -> Candidate {
  details = Player {
    name: "Ann",
    role: :member,
    section: "flutes",
    rank,
    instruments: ["flute"],
    weekly_cap: 8,
  }

  Candidate { id: name, player: details, room: [room], last_turn, last_doubling: 0 }
}

// Who is called for that many seats at one service. An empty seat is "-".
fn called(candidates: [Candidate], count: Size) -> List<Text> {
  flute = Seat { section: "flutes", instrument: "flute", doubles: [], doubling_fee: 0 }
  made = plan(candidates, List.filled(count, Vacancy { seat: flute, demand: [1] }))
  made.holders.map(holder => if holder is some(place) { made.queue[place].id } else { "-" })
}

test "whoever has waited longest is called first, and rank settles a tie" {
  section = [flautist("ann", 1, last_turn: 7), flautist("cy", 3), flautist("bo", 2)]
  expect called(section, 2) == ["bo", "cy"]
  expect called(section, 4) == ["bo", "cy", "ann", "-"]
  expect called([], 1) == ["-"]
}

test "someone who has no room is skipped" {
  expect called([flautist("ann", 1, room: 0), flautist("bo", 2)], 1) == ["bo"]
  expect called([flautist("ann", 1, room: 1), flautist("bo", 2)], 1) == ["ann"]
}

test "the rotation never calls a substitute" {
  var sam = flautist("sam", 1)
  sam.player.role = :substitute
  expect called([sam], 1) == ["-"]
}
