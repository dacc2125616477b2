fn rates() -> Map<Text, Rate> {
  var all = Map<Text, Rate>()
  all["piccolo"] = 35.50
  all["alto flute"] = 40
  all
}

test "two doubles earn one fee, at the higher rate" {
  expect doubling_fee(["piccolo"], rates()) is some(one) and one == 35.50
  expect doubling_fee(["alto flute", "piccolo"], rates()) is some(both) and both == 40
}

test "a double with no rate isn't taken to be free" {
  expect doubling_fee(["piccolo", "bass flute"], rates()) is none
}
