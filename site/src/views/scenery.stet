// The trees and the undergrowth. Each shape is defined once, in Stencils, and then used many times.
import ../art/crowns { tree_art, variations }
import ../art/leaves { drawn_reach }
import ../art/trunks { birch_scars, branches, trunk }
import ../art/undergrowth { Plant, scatter, shapes }
import ../rules/trees { Tree, TreeKind }
import ../state/walk
import ./figure { Lighting }
import ./ground { Brook }
import ./map { Hatching }

pub view Stencils() {
  <svg class="stencils" aria-hidden="true">
    <defs>
      <Lighting/>
      <Hatching/>
      for kind in TreeKind.all {
        <g id="trunk-{kind.name}" class="tree-{kind.name}">
          <path class="trunk" d={trunk(kind)}/>
          <path class="trunk" d={branches(kind)}/>
          if kind == :birch { <path class="scars" d={birch_scars}/> }
        </g>
        for variation in 0..variations { <TreeStencils kind={kind} variation={variation}/> }
      }
      for plant in Plant.all {
        (body, highlights) = shapes(plant)
        <g id="plant-{plant.name}" class="plant-{plant.name}">
          <path class="tone-0" d={body}/>
          <path class="tone-2" d={highlights}/>
        </g>
      }
    </defs>
  </svg>
}

view TreeStencils(kind: TreeKind, variation: Int) {
  live art = tree_art(kind, variation)

  <g id="litter-{kind.name}-{variation}" class="tree-{kind.name}">
    <circle class="carpet" r={drawn_reach}/>
    for tone, leaves in @art.litter key tone { <path class="tone-{tone}" d={leaves}/> }
    <ellipse class="shadow" cx="18" cy="-6" rx="70" ry="26"/>
  </g>
  <g id="crown-{kind.name}-{variation}" class="tree-{kind.name}">
    <path class="tone-0" d={@art.crown.dark}/>
    <path class="tone-1" d={@art.crown.middle}/>
    <path class="tone-2" d={@art.crown.light}/>
    <path class="glints" d={@art.crown.glints}/>
  </g>
}

pub fn placement(tree: Tree) -> Text {
  "translate({tree.place.x} {tree.place.y}) scale({(F64(tree.reach) / drawn_reach).round_to(3)})"
}

pub view Floor() {
  live tufts = scatter(walk.forest.land.terrain)

  <g class="litter">
    for tree in walk.forest.land.trees {
      <use href="#litter-{tree.kind.name}-{tree.id % variations}" transform={placement(tree)}/>
    }
  </g>
  <Brook/>
  <g class="undergrowth">
    for i, tuft in @tufts key i {
      <use
        href="#plant-{tuft.plant.name}"
        transform="translate({tuft.place.x} {tuft.place.y}) scale({tuft.size.round_to(2)})"
      />
    }
  </g>
}

pub view Trunks() {
  for tree in walk.forest.land.trees {
    <use href="#trunk-{tree.kind.name}" transform={placement(tree)}/>
  }
}

pub view Crowns() {
  for tree in walk.forest.land.trees {
    <use href="#crown-{tree.kind.name}-{tree.id % variations}" transform={placement(tree)}/>
  }
}
