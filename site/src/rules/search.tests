fn search_at(x: Int, y: Int, day: Day) -> Search { Search.at(Place { x, y }, day) }

test "a search covers five squares by five, or fewer at the edge" {
  squares = search_at(1084, 818, 1).squares()
  expect squares.size == 25 and squares.first() == (19, 14) and squares.last() == (23, 18)
  expect search_at(403, 1936, 1).squares().size == 20
  expect search_at(0, 0, 1).squares().size == 9
  expect search_at(3000, 2000, 1).squares().size == 9
}

test "a saved search that's off the map covers nothing, however near or far it is" {
  (column, row) = each((-1, 5), (60, 5), (5, -1), (5, 40), (Int.max_value(), Int.min_value()))
  expect Search { column, row, day: 1 }.squares() == []
}
