// All that's saved: the forest that the walker is in, and her notebook for each forest.
import json { Json }
import ./finds { Entry }
import ./forest { ForestNumber }
import ./search { Search }
import ./weather { Day, last_day }

// Everyone begins here, since its first view has every kind of tree and every color of cap.
const first_forest = 70

// How far she has got in one forest. A mushroom has an entry for each day on which she saw it.
data Notebook { day: Day = 1, entries: List<Entry> = [], searches: List<Search> = [] }
Notebook is Json

// `day`, `entries` and `searches` are the notebook that's open, and the shelf has the other
// forests'.
pub type Journal {
  pub readonly forest: ForestNumber = first_forest,
  pub readonly day: Day = 1,
  pub readonly entries: List<Entry> = [],
  pub readonly searches: List<Search> = [],
  shelf: Map<ForestNumber, Notebook> = Map(),
}
  // Nothing that she does loses a find or a sighting, in any forest.
  claim every method {
    every number: ForestNumber {
      every entry in old @notebook(number).entries { @notebook(number).entries.has(entry) }
    }
  }
  // Nor does it lose a search.
  claim every method {
    every number: ForestNumber {
      every search in old @notebook(number).searches { @notebook(number).searches.has(search) }
    }
  }

pub Journal is Json

pub fn Journal.new() -> Journal { Journal {} }

fn Journal.notebook(self, number: ForestNumber) -> Notebook {
  if number == @forest {
    return Notebook { day: @day, entries: @entries, searches: @searches }
  }

  @shelf.get(number) else Notebook {}
}

// The other forests in which she has found something, from the lowest number up.
pub fn Journal.other_forests(self) -> List<ForestNumber> {
  claim every number: ForestNumber {
    result.has(number) == (number != @forest and not @notebook(number).entries.is_empty())
  }

  @shelf.keys()
    .filter(number => number != @forest and not @shelf[number].entries.is_empty())
    .sorted()
}

// Another tab may have just left the forest that it was found in, or noted the same thing.
pub fn Journal.write_down(edit self, found_in: ForestNumber, entry: Entry) {
  claim @forest == old @forest

  spec is_new = not old @notebook(found_in).entries.has(entry)
  claim every number: ForestNumber {
    @notebook(number).day == old @notebook(number).day
      and @notebook(number).searches == old @notebook(number).searches
      and @notebook(number).entries
        == old @notebook(number).entries
          + (if number == found_in and is_new { [entry] } else { [] })
  }

  if @notebook(found_in).entries.has(entry) { return }
  if @forest == found_in {
    @entries.push(entry)
  } else {
    @shelf.get_or_insert(found_in, Notebook {}).entries.push(entry)
  }
}

// As with an entry, another tab may have left the forest or made the same search.
pub fn Journal.note_search(edit self, made_in: ForestNumber, search: Search) {
  claim @forest == old @forest

  spec is_new = not old @notebook(made_in).searches.has(search)
  claim every number: ForestNumber {
    @notebook(number).day == old @notebook(number).day
      and @notebook(number).entries == old @notebook(number).entries
      and @notebook(number).searches
        == old @notebook(number).searches
          + (if number == made_in and is_new { [search] } else { [] })
  }

  if @notebook(made_in).searches.has(search) { return }
  if @forest == made_in {
    @searches.push(search)
  } else {
    @shelf.get_or_insert(made_in, Notebook {}).searches.push(search)
  }
}

pub fn Journal.come_back_tomorrow(edit self) { @day = min(@day + 1, last_day) }

pub fn Journal.set_out_for(edit self, chosen: ForestNumber) {
  claim @forest == chosen
  claim every number: ForestNumber { @notebook(number) == old @notebook(number) }

  @shelf[@forest] = Notebook { day: @day, entries: @entries, searches: @searches }
  opened = @shelf.swap_remove(chosen) else Notebook {}
  @forest = chosen
  @day = opened.day
  @entries = opened.entries
  @searches = opened.searches
}
