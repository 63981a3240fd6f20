// What the notebook can work out about a species' habit from the finds so far.
import ./finds { Find }
import ./forest { Forest }
import ./habit { Aspect, Conditions, Need, all_needs }
import ./place { Place, forest_height, forest_width }
import ./species { Species }

// The needs that no find has ruled out.
pub data Hunch { possible: List<Need> }

pub fn hunch_about(kind: Species, forest: Forest, finds: [Find]) -> Hunch {
  claim every need: Need {
    result.possible.has(need) == (every find in finds {
      if bears_on(find, kind, need.aspect(), forest) { need.is_met(find.conditions) }
    })
  }

  // Whatever has been found, the truth is never ruled out.
  claim every aspect: Aspect { result.possible.has(kind.habit.need(aspect)) }

  Hunch {
    possible: all_needs.filter(need => finds.all(find => {
      not bears_on(find, kind, need.aspect(), forest) or need.is_met(find.conditions)
    })),
  }
}

// A find tells of its own kind, and through a saying it may tell of the rarest too.
fn bears_on(find: Find, kind: Species, aspect: Aspect, forest: Forest) -> Bool {
  found = find.mushroom.species
  found == kind
    or (kind == forest.rarest
      and forest.sayings.any(saying => saying.aspect == aspect and saying.companion == found))
}

pub proof fn a_find_never_widens_a_hunch(
  kind: Species,
  forest: Forest,
  before: List<Find>,
  after: List<Find>,
) {
  require every find in before { after.has(find) }
  claim every need in hunch_about(kind, forest, after).possible {
    hunch_about(kind, forest, before).possible.has(need)
  }
}

pub fn Hunch.about(self, aspect: Aspect) -> List<Need> {
  @possible.filter(need => need.aspect() == aspect)
}

// Whether nothing has been ruled out of this aspect yet.
pub fn Hunch.is_open(self, aspect: Aspect) -> Bool {
  all_needs.all(need => need.aspect() != aspect or @possible.has(need))
}

pub fn Hunch.allows(self, aspect: Aspect, conditions: Conditions) -> Bool {
  @possible.any(need => need.aspect() == aspect and need.is_met(conditions))
}

// Whether the kind might grow in such a place, once the weather is right.
pub fn Hunch.fits_place(self, conditions: Conditions) -> Bool {
  @allows(:tree, conditions) and @allows(:slope, conditions) and @allows(:dampness, conditions)
}

pub fn Hunch.says_where(self) -> Bool {
  not (@is_open(:tree) and @is_open(:slope) and @is_open(:dampness))
}

// The map is shaded in squares of this size.
pub const square_size = 50
pub const square_count = (forest_width / square_size) * (forest_height / square_size)

pub fn square_of(place: Place) -> (Int, Int) { (place.x / square_size, place.y / square_size) }

// The column and row of each square in which a kind might grow, going by the finds.
pub fn likely_squares(kind: Species, forest: Forest, finds: [Find]) -> Set<(Int, Int)> {
  // The map never steers the walker away from a mushroom of the kind that she's after.
  claim every mushroom in forest.mushrooms {
    if mushroom.species == kind { result.has(square_of(mushroom.place)) }
  }

  hunch = hunch_about(kind, forest, finds)
  fitting = square_middles().filter(place => hunch.fits_place(forest.land.conditions(place, 1)))
  var squares = Set.of(fitting.map(square_of))

  // Only a corner of a square may fit, so the places where anything at all grows are tried too.
  for i, mushroom in forest.mushrooms {
    invariant every done in forest.mushrooms[..i] {
      if done.species == kind { squares.has(square_of(done.place)) }
    }

    conditions = forest.land.conditions(mushroom.place, 1)
    if hunch.fits_place(conditions) { squares.add(square_of(mushroom.place)) }
  }

  squares
}

fn square_middles() -> List<Place> {
  var middles = List<Place>()
  for y in square_size / 2..forest_height by square_size {
    for x in square_size / 2..forest_width by square_size { middles.push(Place { x, y }) }
  }

  middles
}
