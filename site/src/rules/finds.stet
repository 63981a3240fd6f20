// The mushrooms that the walker has named.
import json { Json }
import ./forest { Forest, Mushroom }
import ./habit { Aspect, Conditions }
import ./weather { Day }

// This is all that's saved of a find. The rest is worked out from the forest.
pub data Entry { mushroom: Int, day: Day }
pub Entry is Json

pub type Find {
  pub readonly number: Int,
  pub readonly mushroom: Mushroom,
  pub readonly day: Day,
  pub readonly conditions: Conditions,
}
  // What was noted at a find always suits its species, so it can't mislead.
  claim every aspect: Aspect { @mushroom.species.habit.need(aspect).is_met(@conditions) }

// Saved entries may have been edited, so this leaves out repeats and any that couldn't be true.
pub fn read_entries(forest: Forest, entries: [Entry]) -> List<Find> {
  var finds = List<Find>()
  for entry in entries {
    mushroom = forest.mushrooms.get(entry.mushroom) else continue
    if not forest.is_up(mushroom, entry.day) { continue }
    if finds.any(find => find.mushroom.id == mushroom.id) { continue }
    finds.push(Find {
      number: finds.size + 1,
      mushroom,
      day: entry.day,
      conditions: forest.land.conditions(mushroom.place, entry.day),
    })
  }

  finds
}

test "a repeat, an unknown mushroom and one that wasn't up are all left out" {
  forest = Forest(1)
  up = forest.up_on(1)[0]
  late = forest.mushrooms.first_where(one => not forest.is_up(one, 1)) else panic("all are up")
  entries = [up.id, late.id, -1, 5000, up.id].map(id => Entry { mushroom: id, day: 1 })
  expect read_entries(forest, entries).map(find => find.mushroom) == [up]
}
