// The branching key. Each fork asks about one feature, and offers two answers.
import ./look { Feature, Look, Trait }
import ./species { Species, look_different }

pub type Key = name(Species) | fork(Fork)

pub data Fork { feature: Feature, first: Lead, second: Lead }

// An answer, such as "pointed or flat", and the rest of the key for a specimen that fits it.
pub data Lead { traits: List<Trait>, rest: Key }

pub fn Lead.fits(self, look: Look) -> Bool { @traits.any(wanted => look.has(wanted)) }

// The names at the ends of the branches, from first to second.
pub fn Key.kinds(self) -> List<Species> {
  claim result == endings(self)

  match self {
    :name(kind) => [kind]
    :fork(fork) => fork.first.rest.kinds() + fork.second.rest.kinds()
  }
}

// Every name that someone could reach by giving only answers that are true of `look`.
pub spec fn names_reached(key: Key, look: Look) -> [Species] {
  match key {
    :name(kind) => [kind]
    :fork(fork) => (if fork.first.fits(look) { names_reached(fork.first.rest, look) } else { [] })
      + (if fork.second.fits(look) { names_reached(fork.second.rest, look) } else { [] })
  }
}

// At every fork, both answers are answers to the question that's asked, and none is in both. The
// underside is asked about only once the kinds that are left all look the same from above.
pub spec fn asks_fairly(key: Key) -> Bool {
  :fork(fork) = key else return true
  (first, second) = (fork.first, fork.second)
  first.traits.size > 0
    and second.traits.size > 0
    and (every one in first.traits { one.feature() == fork.feature and not second.traits.has(one) })
    and (every one in second.traits { one.feature() == fork.feature })
    and (if fork.feature.is_underneath { look_alike_from_above(endings(key)) })
    and asks_fairly(first.rest)
    and asks_fairly(second.rest)
}

pub spec fn endings(key: Key) -> [Species] {
  match key {
    :name(kind) => [kind]
    :fork(fork) => endings(fork.first.rest) + endings(fork.second.rest)
  }
}

spec fn look_alike_from_above(kinds: [Species]) -> Bool {
  every a in kinds {
    every b in kinds { a.look.top == b.look.top }
  }
}

// `asked` has the features that earlier forks were about.
pub fn build(kinds: [Species], asked: [Feature] = []) -> Key {
  proved require kinds.size > 0 and look_different(kinds)
  claim every kind in kinds { names_reached(result, kind.look) == [kind] }
  claim asks_fairly(result)

  // Each kind is at the end of just one branch, so a wrong answer never leads to the right name.
  claim every kind: Species {
    endings(result).count(one => one == kind) == (if kinds.has(kind) { 1 } else { 0 })
  }

  claim terminates
  decreases kinds.size

  split = best_split(kinds, asked) else return :name(kinds[0])
  feature = split.feature()
  now_asked = asked + [feature]
  having = kinds.filter(kind => kind.look.has(split))
  lacking = kinds.filter(kind => not kind.look.has(split))
  :fork(Fork {
    feature,
    first: Lead { traits: [split], rest: build(having, asked: now_asked) },
    second: Lead { traits: traits_among(lacking, feature), rest: build(lacking, asked: now_asked) },
  })
}

// Picks the trait to ask about, or none if there's only one look left. It asks what can be seen
// from above for as long as that helps, tries not to repeat a question, and then halves the species
// as nearly as it can.
fn best_split(kinds: [Species], asked: [Feature]) -> Trait? {
  proved require kinds.size > 0
  claim if result is some(split) {
    divides(split, kinds) and (if split.feature().is_underneath { look_alike_from_above(kinds) })
  } else {
    every kind in kinds { kind.look == kinds[0].look }
  }

  other = try kinds.first_where(kind => kind.look != kinds[0].look)
  var best = kinds[0].look.trait_of(kinds[0].look.difference(other.look))
  for i, feature in Feature.all {
    invariant if best.feature().is_underneath {
      every done in Feature.all[..i] { is_no_help_from_above(done, kinds) }
    }

    for j, kind in kinds {
      invariant if best.feature().is_underneath {
        (every done in Feature.all[..i] { is_no_help_from_above(done, kinds) })
          and (j == 0 or is_no_help_from_above(feature, kinds))
      }

      split = kind.look.trait_of(feature)
      if divides(split, kinds) and cost(split, kinds, asked) < cost(best, kinds, asked) {
        best = split
      }
    }
  }

  best
}

spec fn is_no_help_from_above(feature: Feature, kinds: [Species]) -> Bool {
  feature.is_underneath
    or (every kind in kinds {
      kind.look.trait_of(feature) == kinds[0].look.trait_of(feature)
    })
}

fn divides(split: Trait, kinds: [Species]) -> Bool {
  kinds.any(kind => kind.look.has(split)) and kinds.any(kind => not kind.look.has(split))
}

fn cost(split: Trait, kinds: [Species], asked: [Feature]) -> (Bool, Bool, Int) {
  having = kinds.count(kind => kind.look.has(split))
  (split.feature().is_underneath, asked.has(split.feature()), max(having, kinds.size - having))
}

fn traits_among(kinds: [Species], feature: Feature) -> List<Trait> {
  claim every kind in kinds { result.has(kind.look.trait_of(feature)) }
  claim every found in result {
    any kind in kinds { kind.look.trait_of(feature) == found }
  }

  var traits = List<Trait>()
  for kind in kinds {
    found = kind.look.trait_of(feature)
    if not traits.has(found) { traits.push(found) }
  }

  traits
}
