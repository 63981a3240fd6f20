// The walk so far, which is saved in the browser, and all that follows from it.
import storage
import ../art/relief { Relief }
import ../rules/crossing { crossed_off }
import ../rules/finds { Entry, Find, read_finds, read_sightings }
import ../rules/forest { Forest, ForestNumber, Mushroom }
import ../rules/hunch { Hunch, hunch_about }
import ../rules/journal { Journal }
import ../rules/picking { Picking, read_pickings }
import ../rules/search { Search, checks_on, raked_on, read_searches }
import ../rules/species { Species }
import ../rules/squares { Square }

live journal = storage.slot("journal", Journal())

// Only the opening matters. A tab that has read the journal keeps its copy if that's later damaged.
pub var opened_unreadable = @journal.is_unreadable

live notebook = @journal.value.open_notebook()

pub live number = @journal.value.forest
pub live day = @notebook.day
pub live other_forests = @journal.value.other_forests()

pub live forest = Forest(@number)
pub live relief = Relief(@forest.land.terrain)
pub live days_since_rain = @forest.land.weather.days_since_rain(@day)
pub live basket = read_pickings(@forest, @notebook.entries, @notebook.pickings)
pub live mushrooms = @basket.left_up(@forest, @day)
pub live stalks = @basket.stalks(@forest, @day)
pub live finds = read_finds(@forest, @notebook.entries)
pub live sightings = read_sightings(@forest, @notebook.entries)
pub live searches = @notebook.searches
pub live raked = raked_on(@day, @searches)
pub live searched = read_searches(@forest.land.weather, @searches)
pub live checks = checks_on(@forest, @finds, @searches, @basket)
pub live kinds_found = Set.of(@finds.map(find => find.mushroom.species.name)).size
pub live hunch = hunch_of(@forest.rarest)
pub live crossed = crossed_for(@forest.rarest)

pub fn hunch_of(kind: Species) -> Hunch { hunch_about(kind, @forest, @sightings, @checks) }

pub fn crossed_for(kind: Species) -> Set<Square> {
  crossed_off(kind, @forest, @finds, @sightings, @checks, @searched)
}

pub fn find_of(mushroom: Mushroom) -> Find? {
  @finds.first_where(find => find.mushroom.id == mushroom.id)
}

pub fn finds_of(kind: Species) -> List<Find> {
  @finds.filter(find => find.mushroom.species == kind)
}

// A mushroom's first sighting makes it a find, so this is only for one that she has named.
pub fn note_sighting(mushroom: Mushroom) {
  (seen_in, entry) = (@number, Entry { mushroom: mushroom.id, day: @day })
  @journal.change(it => it.note_sighting(seen_in, entry))
}

// Another tab may have moved on a day since she chose it, so today's sighting is noted too.
pub fn pick(find: Find) {
  (picked_in, picking) = (@number, Picking { mushroom: find.mushroom.id, day: @day })
  @journal.change(it => {
    it.note_sighting(picked_in, picking.entry())
    it.note_picking(picked_in, picking)
  })
}

pub fn note_search(search: Search) {
  made_in = @number
  @journal.change(it => it.note_search(made_in, search))
}

pub fn come_back_tomorrow() { @journal.change(it => it.come_back_tomorrow()) }

pub fn set_out_for(chosen: ForestNumber) { @journal.change(it => it.set_out_for(chosen)) }
