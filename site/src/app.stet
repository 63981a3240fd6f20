import ./state/gaze
import ./state/specimen
import ./state/walk
import ./views/naming { Naming }
import ./views/notebook { Notebook }
import ./views/scenery { Stencils }
import ./views/stage { Stage }
import ./views/unreadable { Unreadable }

// This also hears the keys that are pressed while nothing has the focus.
fn press(event: KeyEvent) {
  if event.key == "Escape" {
    specimen.step_back()
  } else if event.target_is_self {
    gaze.steer(event)
  }
}

view Page() {
  <main class="light" on.keydown={press(event)}>
    <Stencils/>
    <Stage/>
    // A new `key` scrolls the notebook back to its top whenever she kneels or gets up.
    <aside
      class="notebook"
      class.kneeling={specimen.mushroom is not none}
      aria-label="Notebook"
      key={specimen.mushroom is none}
    >
      <header>
        <h1>"Under the Right Tree"</h1>
        <p>"Every species here is invented. Never use this page to judge a real mushroom."</p>
      </header>
      if specimen.mushroom is some(mushroom) { <Naming mushroom={mushroom}/> } else { <Notebook/> }
    </aside>
    if walk.opened_unreadable { <Unreadable/> }
  </main>
}
