// The maker's house. A thing is picked up from the tray or the floor, and put down on a tile.
import icons { Icon }

import ./blueprint { name_of_tile }
import ./draft
import ./geometry { center_of }
import ./house { Tile, column_of, row_of, tile_at }
import ./layout { Layout, misfit }
import ./narration { sentence, the }
import ./poses { poses_for }
import ./scenery { Scenery, view_box }
import ./sprites { Portrait }
import ./stage { Actor }
import ./things { Thing }

pub view FloorPlan() {
  var held: Thing? = none

  // Tab stops at one tile, and the arrow keys move among them.
  var last_focused: Tile = 0

  live layout = draft.puzzle.layout
  live house = @layout.home.house()
  live poses = poses_for(@layout.places()).sorted_by(pose => pose.depth)
  live tab_stop = if @house.squares[@last_focused].ground == :outdoors { 0 } else { @last_focused }
  live refusal = draft.edit_refusal_about(:things)
  live prompt = if @held is some(thing) {
    "Pick a tile for {the(thing)}."
  } else if @layout.waiting().first() is some(thing) {
    sentence("{the(thing)} is waiting to be placed")
  } else {
    "Pick a thing, and then a tile for it."
  }

  fn hold(thing: Thing?) {
    draft.forget_edit_refusal()
    @held = thing
  }

  fn pick(tile: Tile) {
    thing = @held else return hold(@layout.thing_on(tile))
    if draft.make(:place(thing, tile)) { @held = none }
  }

  fn move_focus(from: Tile, right: Int, down: Int) {
    to = tile_at(column_of(from) + right, row_of(from) + down) else return
    if @house.squares[to].ground != :outdoors { Window.focus("tile-{to}") }
  }

  <div class="plan" on.keydown.escape={hold(none)}>
    <Tray held={@held} on.pick={hold(if @held == value { none } else { value })}/>
    <div class="prompt">
      <p role="status" class.refusal={@refusal is not none}>{@refusal else @prompt}</p>
      if @held is some(thing) and @layout.spot(thing) != :absent {
        <button
          class="small"
          aria-label="Remove {the(thing)}"
          on.click={if draft.make(:remove(thing)) { @held = none }}
        >
          <Icon name={icons.trash_2}/>"Remove"
        </button>
      }
    </div>
    <svg class="floor-plan" viewBox={view_box(@house)} role="group" aria-label="The house">
      <Scenery house={@house}/>
      for pose in @poses { <Actor pose={pose} mood={:calm}/> }
      // The tiles lie on top, so that a bubble never takes a click.
      for tile, square in @house.squares key tile {
        if square.ground == :outdoors { continue }
        occupant = @layout.thing_on(tile)
        <rect
          id="tile-{tile}"
          class="tile"
          class.free={
            @held is some(thing) and occupant is none and misfit(@house, thing, tile) is none
          }
          class.held={occupant is not none and occupant == @held}
          data-tile={name_of_tile(tile)}
          role="button"
          tabindex={if tile == @tab_stop { 0 } else { -1 }}
          aria-label={tile_label(@layout, tile)}
          transform="translate({center_of(tile).svg()})"
          x="-50"
          y="-50"
          width="100"
          height="100"
          rx="14"
          on.focus={@last_focused = tile}
          on.click={pick(tile)}
          on.keydown.enter={pick(tile)}
          on.keydown.space.prevent={pick(tile)}
          on.keydown.up.prevent={move_focus(tile, 0, -1)}
          on.keydown.right.prevent={move_focus(tile, 1, 0)}
          on.keydown.down.prevent={move_focus(tile, 0, 1)}
          on.keydown.left.prevent={move_focus(tile, -1, 0)}
        />
      }
    </svg>
  </div>
}

fn tile_label(layout: Layout, tile: Tile) -> Text {
  (name, house) = (name_of_tile(tile), layout.home.house())
  if layout.thing_on(tile) is some(thing) { return "{name}, {the(thing)}" }
  match house.squares[tile].ground {
    :furnished(_) => "{name}, furniture"
    :puddle => "{name}, a puddle"
    _ if tile == house.doormat => "{name}, the mat"
    else => name
  }
}

view Tray(held: Thing?, on.pick: Thing) {
  <div class="tray" role="group" aria-label="Things">
    for thing in Thing.all {
      spot = draft.puzzle.layout.spot(thing)
      <button
        class="plain"
        class.absent={spot == :absent}
        class.waiting={spot == :waiting}
        data-thing={thing.name}
        aria-pressed={held == thing}
        on.click={on.pick(thing)}
      >
        <Portrait thing={thing}/>
        <b>{thing.title}</b>
        <small>
          match spot {
            :absent => "add"
            :waiting => "waiting"
            :placed(tile) => "{name_of_tile(tile)}"
            :inside(eater) => "inside {the(eater)}"
          }
        </small>
      </button>
    }
  </div>
}
