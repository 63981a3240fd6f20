import ./state/specimen
import ./views/notebook { Notebook }
import ./views/naming { Naming }
import ./views/scenery { Stencils }
import ./views/stage { Stage }

view Page() {
  <main class="light" on.keydown.escape={specimen.step_back()}>
    <Stencils/>
    <Stage/>
    // The key turns the notebook back to its top whenever she kneels or gets up.
    <aside
      class="notebook"
      class.kneeling={specimen.mushroom is not none}
      aria-label="Notebook"
      key={specimen.mushroom is none}
    >
      <header>
        <h1>"Under the Right Tree"</h1>
        <p>"Every species here is invented. Never use this page to judge a real mushroom."</p>
      </header>
      if specimen.mushroom is some(mushroom) { <Naming mushroom={mushroom}/> } else { <Notebook/> }
    </aside>
  </main>
}
