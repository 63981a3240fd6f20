// Puts what the walker notices into words.
import ./habit { Aspect, Conditions, Need }
import ./hunch { Hunch, Prospect }
import ./key { Lead }
import ./look { Top, Underside }
import ./search { Absence }
import ./species { Species }

// Gives "a", "a or b", or "a, b or c".
pub fn listed(words: [Text], conjunction: Str) -> Text {
  last = words.last() else return ""
  if words.size == 1 { last } else { "{words[..words.size - 1].join(", ")} {conjunction} {last}" }
}

pub fn capitalized(text: Str) -> Text {
  text.first_bytes(1).upper_ascii() + text[text.first_bytes(1).size..]
}

pub fn roots(conditions: Conditions) -> Text {
  if conditions.roots.is_empty() { return "No roots reach here" }
  capitalized("{listed(conditions.roots.map(kind => "{kind.name}"), "and")} roots")
}

pub fn rain(days_since: Int) -> Text {
  match days_since {
    0 => "raining"
    1 => "rained yesterday"
    else => "rained {days_since} days ago"
  }
}

pub fn answer(lead: Lead) -> Text {
  capitalized(listed(lead.traits.map(one => one.word()), "or"))
}

pub fn search_report(to_name: Size, missed: [(Species, Absence)]) -> Text {
  news = if to_name == 0 { "Nothing new here." } else { "{to_name} to name here." }
  notes = missed.map(((kind, absence)) => match absence {
    :picked => " You picked your {kind.name} here."
    :out_of_season => " Your {kind.name} isn’t up today."
  })

  news + notes.join("")
}

// How much of a map's purple is crossed off. It's none until that comes to one in a hundred.
pub fn progress(percent: Int) -> Text? {
  match percent {
    0 => none
    100 => "You’ve searched it all, and named every one."
    else => "You’ve searched {percent}% of it."
  }
}

// What a hunch has left possible, such as "Under birch or pine". It's none if that's everything.
pub fn belief(hunch: Hunch, aspect: Aspect) -> Text? {
  if hunch.is_open(aspect) { return none }
  choices = listed(hunch.about(aspect).map(need => need_word(need)), "or")
  match aspect {
    :tree => "Under {choices}"
    :slope => "On {choices} slopes"
    :dampness => "In {choices} ground"
    :season => "{choices} days after rain"
  }
}

fn need_word(need: Need) -> Text {
  match need {
    :tree(kind) => kind.name
    :slope(slope) => slope.name
    :dampness(dampness) => dampness.name
    :season(season) => "{season.first}–{season.last}"
  }
}

pub table outlook(prospect: Prospect) -> Str {
  :up       => "Up today"
  :maybe_up => "May be up today"
  :not_up   => "Not up today"
}

pub table puzzle(aspect: Aspect) -> Str {
  :tree     => "Under which tree?"
  :slope    => "On which slopes?"
  :dampness => "In how damp a place?"
  :season   => "How long after rain?"
}

pub table likeness(aspect: Aspect) -> Str {
  :tree     => "Same tree as the"
  :slope    => "Same slopes as the"
  :dampness => "Same dampness as the"
  :season   => "Same days as the"
}

pub fn top(seen: Top) -> Text {
  "a {seen.shape.name}, {seen.marks.name} {seen.color.name} cap"
    + " on a {seen.stem.name} stem with a {seen.foot.name} foot"
}

pub fn underside(seen: Underside) -> Text { "{seen.tint.name} {seen.texture.name}" }

expect listed(["oak"], "or") == "oak"
expect listed(["oak", "pine", "birch"], "or") == "oak, pine or birch"
expect capitalized("wet ground") == "Wet ground"
