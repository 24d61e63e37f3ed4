// The picture of the house, with everything in it.
import ./chase { nearest_meal }
import ./poses { Pose, poses_for }
import ./position { Position }
import ./routes { Routes }
import ./scenery { Scenery, view_box }
import ./sprites { Mood, Sprite, color_of }
import ./things { Thing }

pub view Stage(routes: Routes, position: Position) {
  <svg class="stage" viewBox={view_box(routes.home)} role="img" aria-label="The house">
    <Scenery home={routes.home}/>
    for pose in poses_for(position.places).sorted_by(pose => pose.depth) {
      <Actor pose={pose} mood={mood_of(routes, position, pose.thing)}/>
    }
  </svg>
}

fn mood_of(routes: Routes, position: Position, thing: Thing) -> Mood {
  meals = Thing.all.map(eater => nearest_meal(routes, position.chart, position.places, eater))
  if meals[Int(thing)] is not none { return :hungry }
  if meals.has(thing) { :scared } else { :calm }
}

view Actor(pose: Pose, mood: Mood) {
  <g
    class="actor"
    data-thing={pose.thing.name}
    transform="translate({pose.at.svg()}) scale({pose.scale.to_fixed(2)})"
  >
    if pose.holder is some(holder) {
      <circle class="belly" r="54" fill="#ffe3e0" stroke={color_of(holder)} stroke-width="9"/>
    } else {
      <ellipse cy="39" rx="34" ry="7" fill="#35263b" opacity="0.2"/>
    }
    <Sprite thing={pose.thing} mood={mood}/>
  </g>
}
