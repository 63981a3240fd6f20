// The whole key as an outline, to read without a specimen in hand.
import extra/tree_view { Item, Tree }
import ../rules/key { Fork, Key, Lead }
import ../rules/species { Species }
import ../rules/wording
import ../state/walk

pub view WholeKey(on.open: Species) {
  fn open(name: Str) {
    if walk.forest.guide.kinds.first_where(kind => kind.name == name) is some(kind) {
      on.open(kind)
    }
  }

  <p>"This key was built for forest {walk.number} alone. Just one line fits at each fork."</p>
  <Tree
    class="outline"
    items={items(walk.forest.key, "key")}
    label="The whole key"
    on.select={open(value)}
  />
}

fn items(key: Key, id: Str) -> List<Item> {
  :fork(fork) = key else return []
  [item(fork, fork.first, "{id}a"), item(fork, fork.second, "{id}b")]
}

fn item(fork: Fork, lead: Lead, id: Str) -> Item {
  label = "{fork.feature.part}: {wording.answer(lead).lower_ascii()}"
  match lead.rest {
    :name(kind) => Item { id: kind.name, label, detail: kind.name }
    :fork(_) => Item { id, label, children: items(lead.rest, id), starts_open: true }
  }
}
