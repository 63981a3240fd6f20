// The button that searches the ground, and what it turned up.
import icons { Icon }
import ../rules/wording
import ../state/searching
import ../state/walk

pub view Searching() {
  <div class="searching">
    <button class="plaque" on.click={searching.search_here()}>
      <Icon name={icons.scan_search}/>"Search here"
    </button>
    <div aria-live="polite" aria-atomic="true">
      if searching.current is some(search) {
        to_name = search.to_name(walk.forest, walk.finds)
        missed = search.missed(walk.forest, walk.finds, walk.basket)

        // A new `key` has a screen reader say it again, though the words may be the same.
        <p class="report plaque" key={searching.count}>
          {wording.search_report(to_name.size, missed)}
        </p>
      }
    </div>
  </div>
}
