// What the notebook believes about where and when a kind grows.
import icons { Icon }
import ../rules/habit { Aspect }
import ../rules/species { Species }
import ../rules/wording
import ../state/walk
import ./sketches { Portrait, UnderView }

pub view Habits(kind: Species, on.open: Species) {
  live hunch = walk.hunch_of(kind)
  live prospect = @hunch.prospect(walk.days_since_rain)
  live sayings = walk.forest.sayings.filter(_ => kind == walk.forest.rarest)

  <ul class="habits" aria-label="Habits of the {kind.name}">
    for aspect in Aspect.all {
      belief = wording.belief(@hunch, aspect)
      saying = @sayings.first_where(one => one.aspect == aspect)
      <li class.known={belief is not none}>
        <AspectIcon aspect={aspect}/>
        <div>
          <b>{belief else wording.puzzle(aspect)}</b>
          if aspect == :season {
            " "<span class="prospect {@prospect.name}">{wording.outlook(@prospect)}</span>
          }
          if saying is some(said) {
            <button class="plain saying" aria-haspopup="dialog" on.click={on.open(said.companion)}>
              <small>"{wording.likeness(aspect)} "<u>{said.companion.name}</u></small>
            </button>
          }
        </div>
        if saying is some(said) {
          <Portrait look={said.companion.look}/>
          <UnderView underside={said.companion.look.underside}/>
        }
      </li>
    }
  </ul>
}

view AspectIcon(aspect: Aspect) {
  live icon = match aspect {
    :tree => icons.trees
    :slope => icons.mountain
    :dampness => icons.droplets
    :season => icons.cloud_rain
  }

  <span class="mark"><Icon name={@icon}/></span>
}
