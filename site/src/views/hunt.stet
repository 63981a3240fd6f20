// The notebook's first page: the map, and the search for the rarest kind.
import ../rules/habit { Aspect }
import ../rules/species { Species }
import ../state/gaze
import ../state/walk
import ./habits { Habits }
import ./map { ForestMap }
import ./sketches { Portrait }

pub view Hunt(on.open: Species) {
  live rarest = walk.forest.rarest
  live first_find = walk.finds.first_where(find => find.mushroom.species == @rarest)

  <ForestMap sought={@rarest} pins={walk.finds} on.choose={gaze.walk_to(value)}/>
  <section class="quarry">
    <header>
      <Portrait look={@rarest.look}/>
      <div>
        <p class="eyebrow">"The rarest kind"</p>
        <h2>{@rarest.name}</h2>
        <p class="advice">
          if @first_find is some(find) {
            "You found it on day {find.day}."
          } else if Aspect.all.all(aspect => not walk.hunch.is_open(aspect)) {
            "You have all four clues. On the right days, go where the map is purple, and kneel."
          } else {
            "It hides under the leaves, so kneel to look for it. Find these four kinds to learn"
            " where and when."
          }
        </p>
      </div>
    </header>
    <Habits kind={@rarest} on.open={on.open(value)}/>
  </section>
}
