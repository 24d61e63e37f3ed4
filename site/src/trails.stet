// The dotted lines that show where each thing is heading.
import ./geometry { Point, center_of }
import ./pursuits { Pursuit }
import ./sprites { color_of }

// Each thing keeps to a lane of its own, so that trails along the same tiles can be told apart.
fn points_along(pursuit: Pursuit) -> List<Point> {
  lane = [0.0, 7.0, -7.0, 14.0, -14.0, 21.0, -21.0, 28.0][Int(pursuit.eater)]
  pursuit.route.map(tile => center_of(tile).plus(Point { x: lane, y: lane }))
}

pub view Trail(pursuit: Pursuit) {
  <polyline
    class="trail"
    data-thing={pursuit.eater.name}
    points={points_along(pursuit).map(point => point.svg()).join(", ")}
    fill="none"
    stroke={color_of(pursuit.eater)}
    stroke-width="6.5"
    stroke-linecap="round"
    stroke-dasharray="0 12.5"
  />
}

// An arrowhead on the edge that the first step crosses. It shows even if the meal is next door.
pub view FirstStep(pursuit: Pursuit) {
  if points_along(pursuit) is [from, to, ..] {
    edge = center_of(pursuit.route[0]).toward(center_of(pursuit.route[1]), 0.5)
    crossing = if from.y == to.y {
      Point { ..edge, y: from.y }
    } else {
      Point { ..edge, x: from.x }
    }
    <path
      class="first-step"
      data-thing={pursuit.eater.name}
      d="M11 0L-8-12l4 12-4 12z"
      transform="translate({crossing.svg()}) rotate({from.degrees_to(to).to_fixed(0)})"
      fill={color_of(pursuit.eater)}
      stroke="#fff"
      stroke-width="2"
      stroke-linejoin="round"
    />
  }
}
