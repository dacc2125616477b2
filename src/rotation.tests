import ./player { Rank, WeeklyCap }

// Three hours, starting that long after Monday 1970-01-05 began.
fn at(hours: Duration) -> Slot {
  starts = Moment.epoch() + 96h + hours
  Slot { starts, ends: starts + 3h, offset: 0 }
}

fn flautist(
  name: Str,
  rank: Rank,
  last_turn: Int = 0,
  diary: [Slot] = [],
  weekly_cap: WeeklyCap = 8,
) -> Candidate {
  details = Player {
    name: "Ann",
    role: :member,
    section: "flutes",
    rank,
    instruments: ["flute"],
    weekly_cap,
  }

  Candidate { id: name, player: details, diary, last_turn }
}

// Who is called for that many seats at noon on that Monday. An empty seat is "-".
fn called(candidates: [Candidate], count: Size) -> List<Text> {
  flute = Seat { section: "flutes", instrument: "flute", doubles: [], doubling_fee: 0 }
  made = plan(candidates, at(12h), List.filled(count, flute))
  made.holders.map(holder => if holder is some(place) { made.queue[place].id } else { "-" })
}

test "whoever has waited longest is called first, and rank settles a tie" {
  section = [flautist("ann", 1, last_turn: 7), flautist("cy", 3), flautist("bo", 2)]
  expect called(section, 2) == ["bo", "cy"]
  expect called(section, 4) == ["bo", "cy", "ann", "-"]
  expect called([], 1) == ["-"]
}

test "someone who is busy is skipped" {
  expect called([flautist("ann", 1, diary: [at(10h)]), flautist("bo", 2)], 1) == ["bo"]
  expect called([flautist("ann", 1, diary: [at(9h), at(15h)])], 1) == ["ann"]
}

test "the cap counts only that week's services" {
  expect called([flautist("ann", 1, diary: [at(167h)], weekly_cap: 1)], 1) == ["-"]
  expect called([flautist("ann", 1, diary: [at(-1h), at(168h)], weekly_cap: 1)], 1) == ["ann"]
  expect called([flautist("ann", 1, weekly_cap: 0)], 1) == ["-"]
}

test "the rotation never calls a substitute" {
  var sam = flautist("sam", 1)
  sam.player.role = :substitute
  expect called([sam], 1) == ["-"]
}
