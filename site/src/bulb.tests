import ./street { house_at }

test "hints about a repair are the same just when the repair and the walls are" {
  history = house_at(10).history
  (sign, other) = (Sign.showing(history, ["EAT"]), Sign.showing(history, ["OAT"]))
  spot = Spot { room: 1, peg: 1 }
  topic = topic_of(:repair(spot, "EAT"), sign)
  expect topic == topic_of(:repair(spot, "EAR"), sign)
  expect topic != topic_of(:repair(spot, "ERA"), sign)
  expect topic != topic_of(:repair(Spot { room: 2, peg: 1 }, "EATS"), sign)
  expect topic != topic_of(:repair(spot, "EAT"), other)
  expect topic_of(:take_back(spot), sign) != topic_of(:take_back(spot), other)
}
