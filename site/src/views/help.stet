// How to read the woods.
import widgets/dialog
import ../art/undergrowth { sign_of }
import ../rules/terrain { Dampness }
import ../rules/trees { TreeKind }

pub view Help(on.close) {
  <dialog.Dialog class="help" aria-label="How to read the woods" on.close={on.close()}>
    <header>
      <h2>"How to read the woods"</h2>
      <button class="ghost" on.click={on.close()}>"Close"</button>
    </header>
    <p>
      <b>"Trees. "</b>
      "Each kind of mushroom has one partner tree, and grows only as far out as its roots go."
      " Fallen leaves mark that reach."
    </p>
    <ul>
      for kind in TreeKind.all {
        <li>
          <svg class="tree-{kind.name}" viewBox="-100 -220 200 230" aria-hidden="true">
            <use href="#trunk-{kind.name}"/>
            <use href="#crown-{kind.name}-0"/>
          </svg>
          {kind.name}
        </li>
      }
    </ul>
    <p>
      <b>"Ground. "</b>
      "Each keeps to sunny slopes or to the darker, shaded ones, and to one degree of dampness."
    </p>
    <ul>
      for dampness in Dampness.all {
        <li>
          <svg class="swatch {dampness.name}" viewBox="-45 -38 90 48" aria-hidden="true">
            <rect class="shade" x="0" y="-60" width="90" height="90"/>
            <use href="#plant-{sign_of(dampness).name}"/>
          </svg>
          "{dampness.name}, with {sign_of(dampness).name}"
        </li>
      }
    </ul>
    <p>
      <b>"Rain. "</b>
      "Some come up with the rain and some take days, so come back tomorrow. Visit a find again on"
      " another day, and choose it, to learn its days. A few hide under the leaves until you kneel."
    </p>
    <p>
      <b>"Searching. "</b>
      "“Search here” rakes the ground round you, and uncovers what hides there for the rest of the"
      " day. Finding nothing counts too, since a find that isn’t up tells you its days."
    </p>
    <p>
      <b>"Crossing off. "</b>
      "A kind’s map hatches the ground that you’ve searched in each season that it might have. A"
      " square stays open until you name whatever was up there that looks like it from above."
    </p>
    <p>
      <b>"Picking. "</b>
      "Once you’ve named a mushroom, “Pick it” puts it in your basket. A cut stalk stands in its"
      " place until the next rain, and then it comes up on its kind’s days again."
    </p>
    <p>
      <b>"Getting about. "</b>
      "Drag to roam, and scroll or pinch to zoom. Or use the arrow keys, + and −, then Tab to a"
      " mushroom and press Enter. Escape steps back. Kneel and “Search here” go to the ring, which"
      " a click or a tap puts on the ground."
    </p>
  </dialog.Dialog>
}
