// The notebook's three sections, which show while she's on her feet.
import widgets/tabs
import ../rules/species { Species }
import ../state/walk
import ./help { Help }
import ./hunt { Hunt }
import ./kinds { Kinds, OpenPage }
import ./moving_on { MovingOn }
import ./whole_key { WholeKey }

type Section = map | kinds | key

// It's kept here, so that the notebook is still open at the same place after each mushroom.
var section = Section.map

pub view Notebook() {
  var opened: Species? = none
  var shows_help = false
  var is_moving_on = false

  <tabs.Tabs
    id="sections"
    aria-label="Notebook"
    items={Section.all}
    selected={@section}
    on.select={@section = value}
  >
    view label(tab) {
      match tab {
        :map => "Map"
        :kinds => "Kinds {walk.kinds_found}/{walk.forest.guide.kinds.size}"
        :key => "Key"
      }
    }
  </tabs.Tabs>
  <tabs.Panel id="sections" class="section">
    match @section {
      :map => <Hunt on.open={@opened = value}/>
      :kinds => <Kinds on.open={@opened = value}/>
      :key => <WholeKey on.open={@opened = value}/>
    }
  </tabs.Panel>
  <footer>
    <span>"Forest {walk.number}"</span>
    <button class="link" on.click={@shows_help = true}>"How to play"</button>
    <button class="link" on.click={@is_moving_on = true}>"Another forest"</button>
  </footer>
  if @shows_help { <Help on.close={@shows_help = false}/> }
  if @is_moving_on { <MovingOn on.close={@is_moving_on = false}/> }
  <OpenPage kind={edit @opened}/>
}
