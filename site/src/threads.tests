test "each piece keeps its own paint through the house" {
  history = History { size: 3, accidents: [:add_s(0), :swap(0, 2), :fall(1), :add_s(3)] }
  expect paints(history).map(wall => wall.map(paint => paint.name).join(" ")) == [
    "red blue green",
    "orange red blue green",
    "blue red orange green",
    "blue orange green",
    "blue orange green violet",
  ]
}
