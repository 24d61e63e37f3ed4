// The picture of the house, with everything in it.
import ./chase { nearest_meal }
import ./game
import ./geometry { Point, center_of }
import ./motion
import ./poses { Pose, bubble_radius, poses_for }
import ./position { Position }
import ./pursuits { Pursuit }
import ./scenery { Scenery, view_box }
import ./sprites { Mood, Sprite, color_of }
import ./things { Thing }
import ./trails { FirstStep, Trail }

pub view Stage() {
  live house = game.level.home.house()
  live shown = motion.moving_poses else poses_for(game.current.position.places)
  live is_waiting = motion.moving_poses is none and not game.is_won
  live trails: List<Pursuit> = if @is_waiting { game.previewed_chases } else { [] }

  <svg class="stage" viewBox={view_box(@house)} role="img" aria-label="The house">
    <Scenery house={@house}/>
    for pursuit in @trails { <Trail pursuit={pursuit}/> }
    for pose in @shown.sorted_by(pose => pose.depth) {
      <Actor pose={pose} mood={mood_of(game.previewed_chases, pose.thing)}/>
    }
    for pursuit in @trails { <FirstStep pursuit={pursuit}/> }
    for burst in motion.bursts { <Exclamation burst={burst}/> }
    if game.is_won { <Confetti at={center_of(@house.doormat)}/> }
  </svg>
}

fn mood_of(chases: [Pursuit], thing: Thing) -> Mood {
  if chases.any(pursuit => pursuit.eater == thing) { return :hungry }
  if chases.any(pursuit => pursuit.meal == thing) { :scared } else { :calm }
}

pub view Actor(pose: Pose, mood: Mood) {
  <g
    class="actor"
    data-thing={pose.thing.name}
    transform="translate({pose.at.svg()}) scale({pose.scale.to_fixed(2)})"
  >
    if pose.holder is some(holder) {
      <circle
        class="belly"
        r={bubble_radius}
        fill="#ffe3e0"
        stroke={color_of(holder)}
        stroke-width="9"
      />
    } else {
      <ellipse cy="39" rx="34" ry="7" fill="#35263b" opacity="0.2"/>
    }
    <Sprite thing={pose.thing} mood={mood}/>
  </g>
}

view Exclamation(burst: motion.Burst) {
  <g transform="translate({burst.at.svg()})">
    <text class="burst {burst.kind.name}">"{burst.kind.name}!"</text>
  </g>
}

view Confetti(at: Point) {
  for piece in 0..24 {
    <g transform="translate({at.svg()}) rotate({piece * 15}) scale({0.7 + 0.25 * F64(piece % 3)})">
      <path
        class="confetti"
        d="M0-11l3 8h9l-7 5 3 9-8-5-8 5 3-9-7-5h9z"
        fill={color_of(Thing.all[piece % Thing.all.size])}
      />
    </g>
  }
}
