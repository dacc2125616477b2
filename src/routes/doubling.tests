// Tests of who gets the doubling seats, of those whom one run calls.
import server/scenarios { kill, Reply, start }
import ../scenes {
  answer, hire, hire_doublers, manager, need_flutes, need_json, needs_json, player_json,
  programme_on, roster_of, schedule, seated, set_cap, set_rate, with_server,
}

with scenarios

// Enters a flute seat for each of these at once. Each is the seat's double, or "" for a plain one.
fn enter(path: Str, doubles: [Str]) -> Reply {
  needs = doubles.map(double => need_json(doubles: [double].filter(each => each != "")))
  manager().post("{path}/seats", needs_json(needs))
}

const pair: [Str] = ["", "piccolo"]

// Who sits at the service, from the front, and what they double, as in `Ann["piccolo"] Bea[]`.
fn parts_at(service_id: Str) -> Text {
  roster = roster_of(service_id)
  names = seated(roster)
  List
    .filled_by(names.size, i => names[i] + roster.json_at("sections.0.chairs.{i}.doubles"))
    .join(" ")
}

// Enters a plain seat and a piccolo seat at a new service on that day.
fn give_pair(day: Int) -> Text {
  id = schedule(day)
  _ = enter("/services/{id}", pair)
  parts_at(id)
}

const ann_doubles = `Ann["piccolo"] Bea[]`
const bea_doubles = `Ann[] Bea["piccolo"]`

test "the piccolo seat goes round the section, even across a restart" {
  with_server(() => {
    _ = hire_doublers(["Ann", "Bea", "Cy", "Di"])
    before = [8, 9].map(day => give_pair(day))
    kill()
    start([])
    after = [10, 11, 12, 13, 14, 15].map(day => give_pair(day))

    round: List<Text> = [ann_doubles, `Cy["piccolo"] Di[]`, bea_doubles, `Cy[] Di["piccolo"]`]
    expect before + after == round + round
  })
}

// README.md gives this limit of the rule.
test "of three who fill two piccolo seats at every service, the first always doubles" {
  with_server(() => {
    _ = hire_doublers(["Ann", "Bea", "Cy"])
    given = [8, 9, 10, 11, 12, 13].map(day => {
      id = schedule(day)
      _ = enter("/services/{id}", ["", "piccolo", "piccolo"])
      parts_at(id)
    })

    round: List<Text> = [`Ann["piccolo"] Bea["piccolo"] Cy[]`, `Ann["piccolo"] Bea[] Cy["piccolo"]`]
    expect given == round + round + round
  })
}

test "a programme's piccolo seat counts once, and not at all when it's been canceled" {
  with_server(() => {
    _ = hire_doublers(["Ann", "Bea"])
    (first, second) = (programme_on([8, 9]), programme_on([10, 11]))
    for week in [first, second] { _ = enter(week.path, pair) }
    expect first.services.map(id => parts_at(id)) == [ann_doubles, ann_doubles]
    expect second.services.map(id => parts_at(id)) == [bea_doubles, bea_doubles]

    for id in second.services { expect manager().delete("/services/{id}").status() == 204 }
    expect give_pair(12) == bea_doubles
  })
}

test "a doubling call that was declined counts" {
  with_server(() => {
    ann = hire_doublers(["Ann", "Bea"])[0]
    first = schedule(8)
    _ = (enter("/services/{first}", pair), answer(ann, first, "decline"))
    expect give_pair(9) == bea_doubles
  })
}

test "the latest doubling call is the last to be made, whenever its service is" {
  with_server(() => {
    _ = hire_doublers(["Ann", "Bea"])
    expect [20, 8, 9].map(day => give_pair(day)) == [ann_doubles, bea_doubles, ann_doubles]
  })
}

test "of two who have never doubled, the next in turn does, whatever their ranks" {
  with_server(() => {
    _ = hire_doublers(["Ann", "Bea"])
    expect seated(need_flutes(schedule(8))) == ["Ann"]
    expect give_pair(9) == bea_doubles
  })
}

test "someone who's due a doubling seat isn't called out of turn, or moved from an earlier call" {
  with_server(() => {
    bea = hire_doublers(["Ann", "Bea"])[1]
    set_cap(bea, 0)
    expect seated(need_flutes(schedule(8), doubles: ["piccolo"])) == ["Ann"]
    set_cap(bea, 8)
    expect seated(need_flutes(schedule(9))) == ["Bea"]
    expect seated(need_flutes(schedule(10), doubles: ["piccolo"])) == ["Ann"]

    later = schedule(11)
    _ = (need_flutes(later), need_flutes(later, doubles: ["piccolo"]))
    expect parts_at(later) == ann_doubles
  })
}

test "it's the plain seat that's left empty, in whatever order the seats are entered" {
  var doubles: List<Str> = each(["piccolo", "alto flute"], ["alto flute", "piccolo"])
  plain_at = each(0..=2)
  doubles.insert(plain_at, "")
  with_server(() => {
    ann = hire_doublers(["Ann", "Bea"])[0]
    _ = manager().patch("/players/{ann.id}", `{"instruments":["flute","piccolo","alto flute"]}`)
    set_rate("alto flute", "40")

    (concert, week) = (schedule(5), programme_on([8, 9]))
    for path in ["/services/{concert}", week.path] { _ = enter(path, doubles) }
    for id in [concert] + week.services {
      expect parts_at(id) == `Ann["alto flute"] Bea["piccolo"]`
      expect roster_of(id).int_at("empty_seats.0.seat") == plain_at + 1
    }
  })
}

test "of two doubling seats that only one member fits, they get the one with more doubles" {
  with_server(() => {
    concert = schedule(5)
    for instrument in ["piccolo", "alto flute"] { set_rate(instrument, "30") }
    _ = need_flutes(concert, doubles: ["piccolo"])
    _ = need_flutes(concert, doubles: ["piccolo", "alto flute"])

    _ = hire(player_json("Ann", 1, instruments: ["flute", "piccolo", "alto flute"]))
    _ = manager().post("/services/{concert}/rotation", "")
    expect parts_at(concert) == `Ann["piccolo","alto flute"]`
  })
}
