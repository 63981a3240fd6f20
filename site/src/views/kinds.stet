// The field guide: every kind in the forest beside its double, and a page for each.
import widgets/dialog
import ../rules/species { Species }
import ../state/specimen
import ../state/walk
import ./habits { Habits }
import ./map { ForestMap }
import ./sketches { Plate, Portrait, UnderView }

pub view Kinds(on.open: Species) {
  <p class="tally">
    "You’ve named {walk.kinds_found} of the {walk.forest.guide.kinds.size} kinds, in {walk.finds.size.with_noun("find", "finds")}."
    " Each stands beside its double."
    if not walk.basket.pickings.is_empty() { " {walk.basket.pickings.size} in your basket." }
  </p>
  <ul class="kinds">
    for kind in walk.forest.key.kinds() {
      count = walk.finds_of(kind).size
      <li>
        <button
          class="plain"
          class.unfound={count == 0}
          aria-label={kind.name}
          on.click={on.open(kind)}
        >
          <span class="views">
            <Portrait look={kind.look}/><UnderView underside={kind.look.underside}/>
          </span>
          <span>
            <b>{kind.name}</b>
            <small>
              if count > 0 {
                {count.with_noun("find", "finds")}
              } else if kind == walk.forest.rarest {
                "The rarest"
              } else {
                "Not found"
              }
            </small>
          </span>
        </button>
      </li>
    }
  </ul>
}

// The page of whichever kind has been opened, if any.
pub view OpenPage(edit kind: Species?) {
  // Another tab may leave for a forest that has no such kind.
  task close {
    restart on walk.number

    @kind = none
  }

  if @kind is some(kind) and walk.forest.guide.kinds.has(kind) {
    <KindPage kind={kind} key={kind.name} on.open={@kind = value} on.close={@kind = none}/>
  }
}

view KindPage(kind: Species, on.open: Species, on.close) {
  live finds = walk.finds_of(kind)
  live double = walk.forest.guide.kinds.first_where(other => other.is_double_of(kind))
    else panic("a kind has no double")
  live giveaway = @double.look.trait_of(kind.look.difference(@double.look))

  <dialog.Dialog class="kind-page" aria-label={kind.name} on.close={on.close()}>
    <header>
      <hgroup>
        <p class="eyebrow">"An invented species · {@finds.size.with_noun("find", "finds")}"</p>
        <h2>{kind.name}</h2>
      </hgroup>
      <button class="ghost" on.click={on.close()}>"Close"</button>
    </header>
    <div class="spread">
      <div>
        <Plate look={kind.look}/>
        <p class="double">
          <UnderView underside={@double.look.underside}/>
          <span>
            "Its double, the {@double.name}, has {@giveaway.phrase()} and keeps to another tree."
          </span>
        </p>
      </div>
      <div>
        <ForestMap
          sought={kind}
          pins={@finds}
          on.choose={
            specimen.walk_to(value)
            on.close()
          }
        />
        <Habits kind={kind} on.open={on.open(value)}/>
      </div>
    </div>
  </dialog.Dialog>
}
