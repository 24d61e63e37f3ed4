// Animates a change that has already been made, so the game never has to wait for it.
import ./events { Kind, events_between }
import ./geometry { Point, center_of }
import ./places { Places }
import ./poses { Pose, poses_for }
import ./sound

const stage_milliseconds = 260.0

// A word such as "gulp!" that floats over the house. Each has a number of its own, since one that
// was taken for the last move's would stay faded out.
pub data Burst { key number: Int, kind: Kind, at: Point }

// This is none while everything is at rest.
pub var moving_poses: List<Pose>? = none
pub var bursts: List<Burst> = []
var bursts_so_far = 0

pub fn play_move(start: Places, stages: List<Places>) { animate(start, stages, has_effects: true) }

// Goes straight from one arrangement to another, as for Undo.
pub fn glide(start: Places, end: Places) { animate(start, [end]) }

pub fn halt() {
  animate.stop()
  @moving_poses = none
  @bursts = []
}

action animate(start: Places, stages: List<Places>, has_effects: Bool = false) {
  restart if running

  @bursts = []
  var before = copy start
  for after in stages {
    if has_effects { announce(before, after) }
    await tween(poses_for(before), poses_for(after))
    before = after
  }

  @moving_poses = none
  await sleep(700ms)
  @bursts = []
}

fn announce(before: Places, after: Places) {
  happened = events_between(before, after)
  if happened.first() is some(first) {
    sound.play(if first.kind == :pop { :pop } else { :gulp })
  } else if poses_for(before) != poses_for(after) {
    sound.play(:step)
  }

  for event in happened {
    tile = after.tile_under(event.meal) else continue
    at = center_of(tile)
    if @bursts.any(burst => burst.kind == event.kind and burst.at == at) { continue }
    @bursts_so_far += 1
    @bursts.push(Burst { number: @bursts_so_far, kind: event.kind, at })
  }
}

fn tween(from: List<Pose>, to: List<Pose>) {
  if from == to or Window.matches_media("(prefers-reduced-motion: reduce)") { return }
  @moving_poses = from
  started = await Window.next_frame()
  loop {
    now = await Window.next_frame()
    fraction = min((now - started) / stage_milliseconds, 1.0)
    @moving_poses = List.filled_by(from.size, at => from[at].toward(to[at], fraction))
    if fraction == 1.0 { return }
  }
}
