import ./place { Place }

test "a search is saved once for each square and day, and stays with its own forest" {
  first = Search.at(Place { x: 1084, y: 818 }, 1)
  next_day = Search { ..first, day: 2 }
  var journal = Journal()
  journal.note_search(70, first)
  journal.note_search(70, Search.at(Place { x: 1051, y: 849 }, 1))
  expect journal.searches == [first]

  journal.set_out_for(1)
  journal.note_search(70, next_day)
  expect journal.searches == []
  journal.set_out_for(70)
  expect journal.searches == [first, next_day]
}

test "a journal from before there were searches still opens" {
  saved =
    `{"forest":5,"day":3,"entries":[],"shelf":[[70,{"day":4,"entries":[{"mushroom":94,"day":1}]}]]}`
  var journal = json.decode<Journal>(saved)
  journal.set_out_for(70)
  expect journal.day == 4 and journal.entries == [Entry { mushroom: 94, day: 1 }]
  expect journal.searches == []
}
