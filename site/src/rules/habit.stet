// What a species needs in order to fruit.
import ./terrain { Dampness, Ground, Slope }
import ./trees { TreeKind }
import ./weather { Season }

pub data Habitat { tree: TreeKind, ground: Ground }

pub data Habit { habitat: Habitat, season: Season }

// What the walker can tell about one place on one day.
pub data Conditions { roots: List<TreeKind>, ground: Ground, days_since_rain: Int }

pub type Aspect = tree | slope | dampness | season

// One aspect of a habit, such as that it needs birch roots.
pub type Need = tree(TreeKind) | slope(Slope) | dampness(Dampness) | season(Season)

pub fn Habit.need(self, aspect: Aspect) -> Need {
  claim result.aspect() == aspect

  match aspect {
    :tree => :tree(@habitat.tree)
    :slope => :slope(@habitat.ground.slope)
    :dampness => :dampness(@habitat.ground.dampness)
    :season => :season(@season)
  }
}

pub fn Need.is_met(self, conditions: Conditions) -> Bool {
  // Hunch.fits_place's claim covers the other three aspects.
  claim if self is :season(season) {
    result == (season.first <= conditions.days_since_rain <= season.last)
  }

  match self {
    :tree(kind) => conditions.roots.has(kind)
    :slope(slope) => conditions.ground.slope == slope
    :dampness(dampness) => conditions.ground.dampness == dampness
    :season(season) => season.includes(conditions.days_since_rain)
  }
}

pub fn Need.aspect(self) -> Aspect {
  match self {
    :tree(_) => :tree
    :slope(_) => :slope
    :dampness(_) => :dampness
    :season(_) => :season
  }
}

pub const all_needs: List<Need> = [
  :tree(:birch), :tree(:beech), :tree(:maple), :tree(:oak), :tree(:pine),
  :slope(:sunny), :slope(:shaded),
  :dampness(:wet), :dampness(:moist), :dampness(:dry),
  :season(:early), :season(:middle), :season(:late),
]

claim every need: Need { all_needs.has(need) }
