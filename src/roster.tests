import ./player { Name, Rank }
import ./samples { slot_at }

fn violin_in(section: Label) -> Seat {
  Seat { section, instrument: "violin", doubles: [], doubling_fee: 0 }
}

fn violinist(name: Name, role: Role, rank: Rank, section: Label, seat_number: Int) -> Occupant {
  Occupant {
    id: name,
    player: Player { name, role, section, rank, instruments: ["violin"], weekly_cap: 8 },
    call: Call {
      seat_number,
      seat: violin_in(section),
      slot: slot_at(0s),
      status: :called,
      turn: 1,
    },
  }
}

test "each section sits by rank, with substitutes behind and empty seats reported" {
  var seats = List<(Int, Seat)>()
  for number in 1..=7 {
    seats.push((number, violin_in(if number <= 5 { "firsts" } else { "seconds" })))
  }

  made = arrange(seats, [
    violinist("Sam", :substitute, 1, "firsts", 1),
    violinist("Cy", :member, 9, "firsts", 2),
    violinist("Di", :member, 1, "seconds", 7),
    violinist("Bo", :member, 9, "firsts", 3),
    violinist("Zoe", :member, 2, "firsts", 5),
  ])

  expect made.sections.map(each => each.section) == ["firsts", "seconds"]
  expect made.sections[0].chairs.map(each => "{each.chair} {each.name}")
    == ["1 Zoe", "2 Bo", "3 Cy", "4 Sam"]
  expect made.sections[1].chairs.map(each => each.name) == ["Di"]
  expect made.empty_seats.map(each => each.seat) == [4, 6]
}
