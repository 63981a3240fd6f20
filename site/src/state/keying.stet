// How far the walker has got through the key.
import ../rules/forest { Mushroom }
import ../rules/key { Lead }
import ../rules/species { Species }
import ./walk

pub var answers: List<Lead> = []

// The name that she last tried to write down, if it was the wrong one.
pub var mistaken_for: Species? = none

pub live here = @answers.last()?.rest else walk.forest.key

pub fn answer(lead: Lead) {
  @answers.push(lead)
  @mistaken_for = none
}

pub fn go_back_to(question: Size) {
  @answers.truncate(question)
  @mistaken_for = none
}

// Only a right name goes in the notebook, since its hunches rest on that. A wrong one sends her
// back to the first question that she misjudged.
pub fn write_down(mushroom: Mushroom) {
  :name(named) = copy @here else return
  if named == mushroom.species { return walk.note_sighting(mushroom) }

  slip = @answers.find_where(lead => not lead.fits(mushroom.species.look))
  go_back_to(slip else panic("true answers led to a wrong name"))
  @mistaken_for = named
}
