// Leaving for another forest.
import widgets/dialog
import ../rules/forest { ForestNumber, last_number }
import ../rules/wording
import ../state/walk

pub view MovingOn(on.close) {
  var number: ForestNumber? = 1 + Random.below(last_number)

  fn set_out() {
    chosen = @number else return
    walk.set_out_for(chosen)
    on.close()
  }

  <dialog.Dialog aria-label="Another forest" on.close={on.close()}>
    <form on.submit={set_out()}>
      <h2>"Another forest"</h2>
      <p>
        "Each number grows a forest with its own hills, species and key. A friend who picks the"
        " same number walks the same woods."
      </p>
      <label>
        "Forest number"
        <input aria-label="Forest number" inputmode="numeric" value={edit @number}/>
        <small>"From 1 to {last_number}"</small>
      </label>
      <p>
        "Each forest has its own notebook. To come back to this one, set out for {walk.number}."
      </p>
      if not walk.other_forests.is_empty() {
        numbers = walk.other_forests.map(other => "forest {other}")
        <p class="shelf">"You have finds in {wording.listed(numbers, "and")}."</p>
      }
      <footer>
        <button type="button" on.click={on.close()}>"Stay here"</button>
        <button class="primary" disabled={@number is none}>"Set out"</button>
      </footer>
    </form>
  </dialog.Dialog>
}
