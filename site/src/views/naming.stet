// Working through the key, from the first question to a name in the notebook.
import icons { Icon }
import ../rules/forest { Mushroom }
import ../rules/key { Fork, Lead }
import ../rules/species { Species }
import ../rules/wording
import ../state/keying
import ../state/specimen
import ../state/walk
import ./find_page { FindPage }
import ./progress { Progress }
import ./sketches { Plate, TraitSketch }

// What comes of writing a name down has this id, so that it can be scrolled into view. That's the
// message that the name was wrong, or else the find's heading.
const outcome_id = "outcome"

pub view Naming(mushroom: Mushroom) {
  <section class="naming" aria-label="The key">
    if walk.find_of(mushroom) is some(find) {
      <FindPage find={find} heading_id={outcome_id}/>
    } else {
      match keying.here {
        :fork(fork) => <Question fork={fork} key={keying.answers.size}/>
        :name(kind) => <Verdict kind={kind} mushroom={mushroom}/>
      }
      <Trail/>
      <Progress/>
    }
  </section>
}

view Question(fork: Fork) {
  live is_hidden = fork.feature.is_underneath and not specimen.has_seen_underside

  if keying.mistaken_for is some(kind) {
    <p id={outcome_id} class="slip" role="alert">
      "It isn’t the {kind.name}, which has {kind.look.trait_of(fork.feature).phrase()}. Look again."
    </p>
  }
  <hgroup>
    <p class="eyebrow">"The key · question {keying.answers.size + 1}"</p>
    <h2 tabindex="-1" autofocus>{fork.feature.question}</h2>
  </hgroup>
  <div class="leads">
    <Answer lead={fork.first} disabled={@is_hidden}/>
    <Answer lead={fork.second} disabled={@is_hidden}/>
  </div>
  if @is_hidden {
    <p class="nudge">
      "Two kinds look just alike from above. Tilt the cap to tell this one from its double."
    </p>
  }
}

view Answer(lead: Lead, ...button) {
  <button class="plain lead" on.click={keying.answer(lead)} ...>
    <span class="sketches">
      for shown in lead.traits key shown.word() { <TraitSketch shown={shown}/> }
    </span>
    <span>{wording.answer(lead)}</span>
  </button>
}

view Verdict(kind: Species, mushroom: Mushroom) {
  // She may have scrolled down to her answers, and what comes of this is at the top of the page.
  fn write_down() {
    keying.write_down(mushroom)
    Window.scroll_into_view(outcome_id)
  }

  <hgroup>
    <p class="eyebrow">"The key says"</p>
    <h2 tabindex="-1" autofocus>{kind.name}</h2>
  </hgroup>
  <Plate look={kind.look}/>
  <button class="primary" on.click={write_down()}>
    <Icon name={icons.pencil}/>"Write it in the notebook"
  </button>
}

view Trail() {
  if not keying.answers.is_empty() {
    <ol class="trail" aria-label="Your answers">
      for i, lead in keying.answers key i {
        <li>
          <span>"{lead.traits[0].feature().question} "<b>{wording.answer(lead)}</b></span>
          <button class="link" aria-label="Change answer {i + 1}" on.click={keying.go_back_to(i)}>
            "Change"
          </button>
        </li>
      }
    </ol>
  }
}
