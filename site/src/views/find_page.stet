// The notebook's page for a mushroom that has been named.
import icons { Icon }
import ../rules/finds { Find }
import ../rules/species { Species }
import ../rules/wording
import ../state/specimen
import ../state/walk
import ./habits { Habits }
import ./kinds { OpenPage }
import ./map { ForestMap }

pub view FindPage(find: Find, heading_id: Literal) {
  var opened: Species? = none
  live kind = find.mushroom.species
  live is_rarest = @kind == walk.forest.rarest
  live is_first_of_kind = walk.finds_of(@kind).first() == find

  <hgroup id={heading_id}>
    <p class="eyebrow">
      "Find {find.number} · day {find.day}"
      if @is_first_of_kind { " · a new kind" }
    </p>
    <h2 tabindex="-1" autofocus>{@kind.name}</h2>
    if find.last_seen(walk.sightings) is some(day) {
      <p class="last-seen">"Last seen on day {day}"</p>
    }
  </hgroup>
  if @is_rarest {
    <p class="news rare">
      <Icon name={icons.sparkles}/>
      <span>"You’ve found the rarest mushroom in the forest, under the right tree."</span>
    </p>
  }
  for saying in walk.forest.sayings {
    if saying.companion == @kind and wording.belief(walk.hunch, saying.aspect) is some(belief) {
      <p class="news">
        <Icon name={icons.sparkles}/>
        <span>
          "A clue! Look for the {walk.forest.rarest.name} "<b>{belief.lower_ascii()}</b>"."
        </span>
      </p>
    }
  }
  if @is_first_of_kind and walk.kinds_found == walk.forest.guide.kinds.size {
    <p class="news rare">
      <Icon name={icons.book_check}/>
      <span>"Every kind in this forest is now in your notebook."</span>
    </p>
  }
  <div class="choices">
    <button class="primary" on.click={specimen.step_back()}>
      "Walk on"<Icon name={icons.footprints}/>
    </button>
    <button class="pick" on.click={specimen.pick(find)}>
      "Pick it"<Icon name={icons.shopping_basket}/>
    </button>
  </div>
  <section>
    <p class="eyebrow">
      "Where this kind grows · {walk.finds_of(@kind).size.with_noun("find", "finds")}"
    </p>
    <Habits kind={@kind} on.open={@opened = value}/>
  </section>
  <ForestMap sought={@kind} pins={walk.finds_of(@kind)} on.choose={specimen.walk_to(value)}/>
  <OpenPage kind={edit @opened}/>
}
