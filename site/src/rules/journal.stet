// All that's saved: the forest that the walker is in, and her notebook for each forest.
import format { Flat }
import json { Json }
import ./finds { Entry }
import ./forest { ForestNumber }
import ./picking { Picking }
import ./search { Search }
import ./weather { Day, last_day }

// Everyone begins here, since its first view has every kind of tree and every color of cap.
const first_forest = 70

// How far she has got in one forest. A mushroom has an entry for each day on which she saw it.
pub data Notebook {
  day: Day = 1,
  entries: List<Entry> = [],
  searches: List<Search> = [],
  pickings: List<Picking> = [],
}

pub Notebook is Json

spec fn Notebook.has_picked(self, picking: Picking) -> Bool {
  @pickings.has(picking) and @entries.has(picking.entry())
}

// It has lost no entry or search, and a new picking is never older than a search that was there.
pub spec fn Notebook.has_grown_from(self, earlier: Notebook) -> Bool {
  (every entry in earlier.entries { @entries.has(entry) })
    and (every search in earlier.searches { @searches.has(search) })
    and (every picking in @pickings {
      if @has_picked(picking) and not earlier.has_picked(picking) {
        every search in earlier.searches { search.day <= picking.day }
      }
    })
}

spec fn Notebook.keeps_pickings_of(self, earlier: Notebook) -> Bool {
  every picking in earlier.pickings {
    if earlier.has_picked(picking) { @has_picked(picking) }
  }
}

// The notebook of the forest that she's in is open, and the shelf has the others. Flat saves the
// open one's fields beside `forest`, which is where people's journals have them.
pub type Journal {
  pub readonly forest: ForestNumber = first_forest,
  open: Flat<Notebook> = Flat(Notebook {}),
  shelf: Map<ForestNumber, Notebook> = Map(),
}
  // Nothing that she does loses a find, a sighting or a search, in any forest.
  claim every method {
    every number: ForestNumber { @notebook(number).has_grown_from(old @notebook(number)) }
  }
  // Nor does it lose a picking of what she has seen.
  claim every method {
    every number: ForestNumber { @notebook(number).keeps_pickings_of(old @notebook(number)) }
  }

pub Journal is Json

pub fn Journal.new() -> Journal { Journal {} }

pub fn Journal.open_notebook(self) -> read Notebook { @open.value }

fn Journal.notebook(self, number: ForestNumber) -> Notebook {
  if number == @forest { @open.value } else { @shelf.get(number) else Notebook {} }
}

fn Journal.put_back(edit self, number: ForestNumber, take notebook: Notebook) {
  proved require notebook.has_grown_from(@notebook(number))
  proved require notebook.keeps_pickings_of(@notebook(number))

  if number == @forest { @open.value = notebook } else { @shelf[number] = notebook }
}

// The other forests in which she has found something, from the lowest number up.
pub fn Journal.other_forests(self) -> List<ForestNumber> {
  claim every number: ForestNumber {
    result.has(number) == (number != @forest and not @notebook(number).entries.is_empty())
  }

  @shelf.keys()
    .filter(number => number != @forest and not @shelf[number].entries.is_empty())
    .sorted()
}

// Another tab may have just left the forest that it was seen in, or noted the same thing.
pub fn Journal.note_sighting(edit self, seen_in: ForestNumber, entry: Entry) {
  claim @forest == old @forest

  spec is_new = not old @notebook(seen_in).entries.has(entry)
  claim every number: ForestNumber {
    @notebook(number).day == old @notebook(number).day
      and @notebook(number).searches == old @notebook(number).searches
      and @notebook(number).entries
        == old @notebook(number).entries + (if number == seen_in and is_new { [entry] } else { [] })
  }

  // Seeing a mushroom never picks it, though an edited journal may have a picking for that day.
  claim every number: ForestNumber {
    every picking: Picking {
      @notebook(number).has_picked(picking) == old @notebook(number).has_picked(picking)
    }
  }

  var notebook = @notebook(seen_in)
  if notebook.entries.has(entry) { return }
  notebook.entries.push(entry)
  notebook.pickings.retain(picking => picking.entry() != entry)
  @put_back(seen_in, notebook)
}

// As with an entry, another tab may have left the forest or made the same search.
pub fn Journal.note_search(edit self, made_in: ForestNumber, search: Search) {
  claim @forest == old @forest

  spec is_new = not old @notebook(made_in).searches.has(search)
  claim every number: ForestNumber {
    @notebook(number).day == old @notebook(number).day
      and @notebook(number).entries == old @notebook(number).entries
      and @notebook(number).pickings == old @notebook(number).pickings
      and @notebook(number).searches
        == old @notebook(number).searches
          + (if number == made_in and is_new { [search] } else { [] })
  }

  var notebook = @notebook(made_in)
  if notebook.searches.has(search) { return }
  notebook.searches.push(search)
  @put_back(made_in, notebook)
}

// Another tab may have gone on to a later day and searched. That search may have seen the mushroom
// up, and a picking would undo what it taught her.
pub fn Journal.note_picking(edit self, picked_in: ForestNumber, picking: Picking) {
  claim @forest == old @forest

  spec is_taken = old @notebook(picked_in).entries.has(picking.entry())
    and not old @notebook(picked_in).pickings.has(picking)
    and (every search in old @notebook(picked_in).searches { search.day <= picking.day })
  claim every number: ForestNumber {
    @notebook(number).day == old @notebook(number).day
      and @notebook(number).entries == old @notebook(number).entries
      and @notebook(number).searches == old @notebook(number).searches
      and @notebook(number).pickings
        == old @notebook(number).pickings
          + (if number == picked_in and is_taken { [picking] } else { [] })
  }

  var notebook = @notebook(picked_in)
  if not notebook.entries.has(picking.entry()) or notebook.pickings.has(picking) { return }
  if notebook.searches.any(search => search.day > picking.day) { return }
  notebook.pickings.push(picking)
  @put_back(picked_in, notebook)
}

pub fn Journal.come_back_tomorrow(edit self) {
  @open.value.day = min(@open.value.day + 1, last_day)
}

pub fn Journal.set_out_for(edit self, chosen: ForestNumber) {
  claim @forest == chosen
  claim every number: ForestNumber { @notebook(number) == old @notebook(number) }

  @shelf[@forest] = @open.value
  @open.value = @shelf.swap_remove(chosen) else Notebook {}
  @forest = chosen
}
