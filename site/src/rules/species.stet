// An invented kind of mushroom.
import ./look { Look }

pub data Species { name: Text, look: Look }

// No two of these species could be confused by someone who looks all over them.
pub spec fn look_different(kinds: [Species]) -> Bool {
  every a in kinds {
    every b in kinds { a == b or a.look != b.look }
  }
}
