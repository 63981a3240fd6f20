import ./habit { Habit, Habitat }
import ./look { Shape, Texture, Top, Underside }
import ./terrain { Ground }

fn named(name: Str, look: Look) -> Species {
  habitat = Habitat { tree: :oak, ground: Ground { slope: :sunny, dampness: :dry } }
  Species { name, family: name, look, habit: Habit { habitat, season: :early } }
}

fn kind(name: Str, shape: Shape, texture: Texture) -> Species {
  top = Top { shape, color: :amber, marks: :plain, stem: :bare, foot: :slender }
  named(name, Look { top, underside: Underside { texture, tint: :cream } })
}

fn outline(key: Key) -> Text {
  match key {
    :name(found) => found.name
    :fork(fork) => "({outline_lead(fork.first)} | {outline_lead(fork.second)})"
  }
}

fn outline_lead(lead: Lead) -> Text {
  "{lead.traits.map(one => one.word()).join("/")}: {outline(lead.rest)}"
}

test "one species needs no question" { expect outline(build([kind("A", :flat, :gills)])) == "A" }

test "the key asks about the top first, even where the underside would split more evenly" {
  kinds = [
    kind("A", :flat, :gills), kind("B", :tall, :gills), kind("C", :pointed, :pores),
    kind("D", :pointed, :teeth), kind("E", :pointed, :gills),
  ]
  expect outline(build(kinds))
    == "(pointed: (pores: C | teeth/gills: (teeth: D | gills: E)) | flat/tall: (flat: A | tall: B))"
}

test "exactly one answer fits at each fork, and the last gives the right name" (looks: List<Look>) {
  var kinds = List<Species>()
  for look in Set.of(looks) { kinds.push(named("Kind {kinds.size}", look)) }
  if kinds.is_empty() { return }

  key = build(kinds)
  for specimen in kinds {
    var here = copy key
    while here is :fork(fork) {
      fitting = [fork.first, fork.second].filter(lead => lead.fits(specimen.look))
      expect fitting.size == 1
      expect fitting[0].traits.all(one => one.feature() == fork.feature)
      here = fitting[0].rest
    }

    expect here == :name(specimen)
  }
}

test "the key asks about something new if it can" {
  ringed = named("C", kind("C", :pointed, :gills).look.given(:stem(:ringed)))
  kinds = [kind("A", :flat, :gills), kind("B", :tall, :gills), ringed]
  expect outline(build(kinds)) == "(flat: A | tall/pointed: (bare: B | ringed: C))"
}
