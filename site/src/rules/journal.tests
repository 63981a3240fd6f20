import ./place { Place }

test "a search is saved once for each square and day, and stays with its own forest" {
  first = Search.at(Place { x: 1084, y: 818 }, 1)
  next_day = Search { ..first, day: 2 }
  var journal = Journal()
  journal.note_search(70, first)
  journal.note_search(70, Search.at(Place { x: 1051, y: 849 }, 1))
  expect journal.open_notebook().searches == [first]

  journal.set_out_for(1)
  journal.note_search(70, next_day)
  expect journal.open_notebook().searches == []
  journal.set_out_for(70)
  expect journal.open_notebook().searches == [first, next_day]
}

test "a journal from before there were searches still opens" {
  saved =
    `{"forest":5,"day":3,"entries":[],"shelf":[[70,{"day":4,"entries":[{"mushroom":94,"day":1}]}]]}`
  var journal = json.decode<Journal>(saved)
  journal.set_out_for(70)
  expect journal.open_notebook().day == 4
    and journal.open_notebook().entries == [Entry { mushroom: 94, day: 1 }]
  expect journal.open_notebook().searches == []
}

test "a picking is saved once, only of what she saw that day, and stays with its own forest" {
  (first, second) = (Picking { mushroom: 94, day: 1 }, Picking { mushroom: 107, day: 1 })
  var journal = Journal()
  journal.note_sighting(70, first.entry())
  for picking in [first, first, second, Picking { ..first, day: 2 }] {
    journal.note_picking(70, picking)
  }

  expect journal.open_notebook().pickings == [first]

  journal.set_out_for(1)
  journal.note_sighting(70, second.entry())
  journal.note_picking(70, second)
  expect journal.open_notebook().pickings == []
  journal.set_out_for(70)
  expect journal.open_notebook().pickings == [first, second]
    and journal.open_notebook().entries == [first.entry(), second.entry()]
}

test "a picking can follow that day's search, but not a later day's" {
  (searched_on, is_saved) = each((1, true), (2, false))
  picking = Picking { mushroom: 94, day: 1 }
  var journal = Journal()
  journal.note_sighting(70, picking.entry())
  journal.note_search(70, Search.at(Place { x: 1084, y: 818 }, searched_on))
  journal.note_picking(70, picking)
  expect journal.open_notebook().pickings.has(picking) == is_saved
}

test "seeing a mushroom doesn't bring in an edited picking that was left out" {
  var journal = json.decode<Journal>(`{"pickings":[{"mushroom":94,"day":1}]}`)
  journal.set_out_for(each(70, 1))
  journal.note_sighting(70, Entry { mushroom: 94, day: 1 })
  journal.set_out_for(70)
  expect journal.open_notebook().entries.size == 1 and journal.open_notebook().pickings == []
}

test "a journal from before there were pickings still opens" {
  notebook = `"entries":[{"mushroom":94,"day":1}],"searches":[{"column":3,"row":4,"day":1}]`
  var journal = json.decode<Journal>("\{\"forest\":5,{notebook},\"shelf\":[[70,\{{notebook}}]]}")
  journal.set_out_for(each(5, 70))
  expect journal.open_notebook().entries.size == 1
    and journal.open_notebook().searches.size == 1
    and journal.open_notebook().pickings == []
}
