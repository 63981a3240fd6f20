// All that's saved: the forest that the walker is in, and her notebook for each forest.
import json { Json }
import ./finds { Entry }
import ./forest { ForestNumber }
import ./picking { Picking }
import ./search { Search }
import ./weather { Day, last_day }

// Everyone begins here, since its first view has every kind of tree and every color of cap.
const first_forest = 70

// How far she has got in one forest. A mushroom has an entry for each day on which she saw it.
data Notebook {
  day: Day = 1,
  entries: List<Entry> = [],
  searches: List<Search> = [],
  pickings: List<Picking> = [],
}

Notebook is Json

spec fn Notebook.has_picked(self, picking: Picking) -> Bool {
  @pickings.has(picking) and @entries.has(picking.entry())
}

// `day`, `entries`, `searches` and `pickings` are the notebook that's open, and the shelf has the
// other forests'.
pub type Journal {
  pub readonly forest: ForestNumber = first_forest,
  pub readonly day: Day = 1,
  pub readonly entries: List<Entry> = [],
  pub readonly searches: List<Search> = [],
  pub readonly pickings: List<Picking> = [],
  shelf: Map<ForestNumber, Notebook> = Map(),
}
  // Nothing that she does loses a find or a sighting, in any forest.
  claim every method {
    every number: ForestNumber {
      every entry in old @notebook(number).entries { @notebook(number).entries.has(entry) }
    }
  }
  // Nor does it lose a search.
  claim every method {
    every number: ForestNumber {
      every search in old @notebook(number).searches { @notebook(number).searches.has(search) }
    }
  }
  // Nor a picking of what she has seen. A new one is never older than a search.
  claim every method {
    every number: ForestNumber {
      every picking: Picking {
        if old @notebook(number).has_picked(picking) {
          @notebook(number).has_picked(picking)
        } else if @notebook(number).has_picked(picking) {
          every search in old @notebook(number).searches { search.day <= picking.day }
        }
      }
    }
  }

pub Journal is Json

pub fn Journal.new() -> Journal { Journal {} }

fn Journal.notebook(self, number: ForestNumber) -> Notebook {
  if number == @forest {
    return Notebook { day: @day, entries: @entries, searches: @searches, pickings: @pickings }
  }

  @shelf.get(number) else Notebook {}
}

// The other forests in which she has found something, from the lowest number up.
pub fn Journal.other_forests(self) -> List<ForestNumber> {
  claim every number: ForestNumber {
    result.has(number) == (number != @forest and not @notebook(number).entries.is_empty())
  }

  @shelf.keys()
    .filter(number => number != @forest and not @shelf[number].entries.is_empty())
    .sorted()
}

// Another tab may have just left the forest that it was seen in, or noted the same thing.
pub fn Journal.note_sighting(edit self, seen_in: ForestNumber, entry: Entry) {
  claim @forest == old @forest

  spec is_new = not old @notebook(seen_in).entries.has(entry)
  claim every number: ForestNumber {
    @notebook(number).day == old @notebook(number).day
      and @notebook(number).searches == old @notebook(number).searches
      and @notebook(number).entries
        == old @notebook(number).entries + (if number == seen_in and is_new { [entry] } else { [] })
  }

  // Seeing a mushroom never picks it, though an edited journal may have a picking for that day.
  claim every number: ForestNumber {
    every picking: Picking {
      @notebook(number).has_picked(picking) == old @notebook(number).has_picked(picking)
    }
  }

  if @notebook(seen_in).entries.has(entry) { return }
  if @forest == seen_in {
    @entries.push(entry)
    @pickings.retain(picking => picking.entry() != entry)
  } else {
    edit shelved = @shelf.get_or_insert(seen_in, Notebook {})
    shelved.entries.push(entry)
    shelved.pickings.retain(picking => picking.entry() != entry)
  }
}

// As with an entry, another tab may have left the forest or made the same search.
pub fn Journal.note_search(edit self, made_in: ForestNumber, search: Search) {
  claim @forest == old @forest

  spec is_new = not old @notebook(made_in).searches.has(search)
  claim every number: ForestNumber {
    @notebook(number).day == old @notebook(number).day
      and @notebook(number).entries == old @notebook(number).entries
      and @notebook(number).pickings == old @notebook(number).pickings
      and @notebook(number).searches
        == old @notebook(number).searches
          + (if number == made_in and is_new { [search] } else { [] })
  }

  if @notebook(made_in).searches.has(search) { return }
  if @forest == made_in {
    @searches.push(search)
  } else {
    @shelf.get_or_insert(made_in, Notebook {}).searches.push(search)
  }
}

// Another tab may have gone on to a later day and searched. That search may have seen the mushroom
// up, and a picking would undo what it taught her.
pub fn Journal.note_picking(edit self, picked_in: ForestNumber, picking: Picking) {
  claim @forest == old @forest

  spec is_taken = old @notebook(picked_in).entries.has(picking.entry())
    and not old @notebook(picked_in).pickings.has(picking)
    and (every search in old @notebook(picked_in).searches { search.day <= picking.day })
  claim every number: ForestNumber {
    @notebook(number).day == old @notebook(number).day
      and @notebook(number).entries == old @notebook(number).entries
      and @notebook(number).searches == old @notebook(number).searches
      and @notebook(number).pickings
        == old @notebook(number).pickings
          + (if number == picked_in and is_taken { [picking] } else { [] })
  }

  notebook = @notebook(picked_in)
  if not notebook.entries.has(picking.entry()) or notebook.pickings.has(picking) { return }
  if notebook.searches.any(search => search.day > picking.day) { return }
  if @forest == picked_in {
    @pickings.push(picking)
  } else {
    @shelf.get_or_insert(picked_in, Notebook {}).pickings.push(picking)
  }
}

pub fn Journal.come_back_tomorrow(edit self) { @day = min(@day + 1, last_day) }

pub fn Journal.set_out_for(edit self, chosen: ForestNumber) {
  claim @forest == chosen
  claim every number: ForestNumber { @notebook(number) == old @notebook(number) }

  @shelf[@forest] = Notebook {
    day: @day,
    entries: @entries,
    searches: @searches,
    pickings: @pickings,
  }

  opened = @shelf.swap_remove(chosen) else Notebook {}
  @forest = chosen
  @day = opened.day
  @entries = opened.entries
  @searches = opened.searches
  @pickings = opened.pickings
}
