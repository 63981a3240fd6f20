// The forest, with the controls that float over it.
import icons { Icon }
import extra/zoomable/buttons { Buttons }
import ../rules/camera { closest }
import ../state/gaze
import ../state/specimen
import ../state/walk
import ./close_up { CloseUp }
import ./reading { Reading }
import ./searching { Searching }
import ./weather { Almanac, Sky }
import ./woods { Woods }

pub view Stage() {
  <section class="stage" aria-label="The walk" on.keydown={gaze.steer(event)}>
    <Woods/>
    <Sky/>
    if specimen.mushroom is some(mushroom) { <CloseUp mushroom={mushroom}/> } else { <Controls/> }
  </section>
}

view Controls() {
  <div class="top">
    <Almanac/>
    <button class="plaque" on.click={gaze.kneel_or_stand()}>
      if gaze.is_kneeling {
        <Icon name={icons.person_standing}/>"Stand up"
      } else {
        <Icon name={icons.search}/>"Kneel"
      }
    </button>
  </div>
  <div class="bottom">
    <Searching/>
    if walk.finds.is_empty() {
      <p class="tip">"Drag to roam. Choose a mushroom to kneel down and name it."</p>
    }
    <Reading place={gaze.reading_place}/>
  </div>
  <div class="zoom">
    <Buttons
      can_zoom_in={gaze.goal.zoom < closest}
      can_zoom_out={gaze.goal.zoom > gaze.frame.farthest()}
      on.zoom={gaze.zoom_by(value)}
    />
  </div>
}
