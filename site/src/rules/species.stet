// An invented kind of mushroom.
import ./habit { Habit }
import ./look { Look }

// A species shares its family name with its double, as in "Parson's Nodkin" and "Sleepy Nodkin".
pub data Species { key name: Text, family: Text, look: Look, habit: Habit }

// The part of its name that its double doesn't share.
pub fn Species.epithet(self) -> Str { @name.cut(' ').0 }

// Doubles can't be told apart until they're turned over.
pub fn Species.is_double_of(self, other: Species) -> Bool {
  @look.top == other.look.top and @look.underside != other.look.underside
}

// No two of these species could be confused by someone who looks all over them.
pub spec fn look_different(kinds: [Species]) -> Bool {
  every a in kinds {
    every b in kinds { a == b or a.look != b.look }
  }
}
