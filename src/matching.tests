import ./label { Label }
import ./samples

// Which of three instruments someone plays, or a seat asks for, besides the flute.
type Extras = [Bool; 3]

fn labels(extras: Extras) -> List<Label> {
  names: List<Label> = ["piccolo", "alto flute", "bass flute"]
  [0, 1, 2].filter(i => extras[i]).map(i => names[i])
}

fn flautist(extras: Extras, section: Label = "flutes") -> Candidate {
  var instruments = labels(extras)
  instruments.push("flute")
  player = Player { ..samples.flautist(), section, instruments }
  Candidate { id: "ann", player, room: [8], last_turn: 0, last_doubling: 0 }
}

fn flute_seat(extras: Extras) -> Vacancy {
  Vacancy { seat: Seat { ..samples.flute, doubles: labels(extras) }, demand: [1] }
}

const plain: Extras = [false, false, false]
const piccolo: Extras = [true, false, false]

test "the only piccolo player is moved to the piccolo seat" {
  holders = fill([flautist(piccolo), flautist(plain)], [flute_seat(plain), flute_seat(piccolo)])
  expect holders == [some(1), some(0)]
}

test "a player of another section isn't seated" {
  expect fill([flautist(plain, "band")], [flute_seat(plain)]) == [none]
}

test "the only player who's free for a longer gap is moved to it" {
  (any_day, first_day) =
    (Candidate { ..flautist(plain), room: [2, 2] }, Candidate { ..flautist(plain), room: [2, 0] })
  (short, long) = (
    Vacancy { ..flute_seat(plain), demand: [1, 0] },
    Vacancy { ..flute_seat(plain), demand: [2, 2] },
  )
  expect fill([any_day, first_day], [short, long]) == [some(1), some(0)]
}

// Tries every way to give each of these players a seat of their own.
fn can_all_sit(players: [Extras], seats: [Extras]) -> Bool {
  first = players.first() else return true
  for at, wanted in seats {
    if [0, 1, 2].any(i => wanted[i] and not first[i]) { continue }
    if can_all_sit(players[1..], seats[..at] + seats[at + 1..]) { return true }
  }

  false
}

type Few = List<Extras> where it.size <= 6

// Choosing this way also fills as many seats as any arrangement could.
test "a player is chosen whenever they can sit along with those chosen before" (
  queue: Few,
  seats: Few,
) {
  holders = fill(queue.map(each => flautist(each)), seats.map(each => flute_seat(each)))
  var chosen = List<Extras>()
  for place, extras in queue {
    has_room = can_all_sit(chosen + [extras], seats)
    expect holders.has(some(place)) == has_room
    if has_room { chosen.push(extras) }
  }
}
