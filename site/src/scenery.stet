// The parts of the house that never move, drawn as a doll's house.
import ./furniture { Doormat, Furnishing, Puddle }
import ./geometry { center_of, tile_size }
import ./house { Edge, House, Room, Square, column_of, row_of }

// The drawing's bounds, with room for the roof and the outer walls.
pub fn view_box(house: House) -> Text {
  "-26 -146 {house.columns * tile_size + 52} {house.rows * tile_size + 162}"
}

pub view Scenery(house: House) {
  <g class="scenery">
    <Roof width={house.columns * tile_size}/>
    <BackWall house={house}/>
    for tile, square in house.squares key tile {
      if square.ground == :outdoors { continue }
      <g class="square" transform="translate({center_of(tile).svg()})">
        <Floor square={square} is_shaded={(column_of(tile) + row_of(tile)) % 2 == 0}/>
        if tile == house.doormat { <g class="doormat"><Doormat/></g> }
      </g>
    }
    <Walls house={house}/>
  </g>
}

view Roof(width: Int) {
  <g class="outlined">
    <path d="M{width - 110} -120v-22h34v22" fill="#b5695a"/>
    <path d="M-22-84L22-126H{width - 22}L{width + 22} -84z" fill="#d9604c"/>
    <path d="M14-112H{width - 14}M20-98H{width}" stroke="#b5452f" stroke-dasharray="26 14"/>
  </g>
}

view BackWall(house: House) {
  for column in 0..house.columns {
    room = house.squares[column].room
    <g class="in-{room.name}" transform="translate({column * tile_size} 0)">
      <rect class="wallpaper" y="-84" width="100.5" height="84"/>
      <rect y="-9" width="100.5" height="9" fill="#fffaf0" stroke="none"/>
      if column == house.doormat {
        <FrontDoor/>
      } else if column % 2 == 0 {
        <WindowPane/>
      } else {
        <Painting/>
      }
    </g>
  }
}

view FrontDoor() {
  <g class="outlined">
    <path d="M14 0v-56q0-22 36-22t36 22V0z" fill="#fffaf0"/>
    <path d="M22 0v-54q0-17 28-17t28 17V0z" fill="#d8402f"/>
    <circle cx="50" cy="-50" r="10" fill="#c9ecff"/>
    <rect x="39" y="-20" width="22" height="7" rx="2" fill="#ffd447" stroke-width="2"/>
    <circle cx="70" cy="-30" r="3.5" fill="#ffd447" stroke-width="2"/>
  </g>
}

view WindowPane() {
  <rect x="25" y="-68" width="50" height="42" rx="3" fill="#cdebfa"/>
  <path d="M50-68v42M25-47h50M20-26h60"/>
}

view Painting() {
  <rect x="33" y="-64" width="34" height="28" rx="2" fill="#fff6dc"/>
  <path d="M38-41l9-13 6 8 4-4 5 9z" fill="#9bc48d" stroke="none"/>
}

table floor_pattern(room: Room) -> Str {
  :hall               => "M-50-25h100M-50 0h100M-50 25h100M-10-50v25M20-25v25M-25 0v25M10 25v25"
  :kitchen            => "M0-50L50 0 0 50-50 0z"
  :washroom           => "M-50-17h100M-50 17h100M-17-50v100M17-50v100"
  :lounge or :bedroom => "M-30-26l4-4M24-28l4 4M-2 2l4-4M-28 26l4 4M26 30l4-4"
}

view Floor(square: Square, is_shaded: Bool) {
  <g class="in-{square.room.name}">
    <rect class="floor" class.shaded={is_shaded} x="-50" y="-50" width="100" height="100"/>
    <path class="pattern" d={floor_pattern(square.room)}/>
    match square.ground {
      :puddle => <g class="puddle"><Puddle/></g>
      :furnished(piece) => <g class="furniture"><Furnishing piece={piece}/></g>
      :clear | :outdoors => {}
    }
  </g>
}

view Walls(house: House) {
  for tile, square in house.squares key tile {
    <g class="edges" transform="translate({center_of(tile).svg()})">
      if column_of(tile) < house.columns - 1 {
        <g class="right" transform="rotate(-90)"><Partition edge={square.right}/></g>
      }
      if row_of(tile) < house.rows - 1 { <g class="below"><Partition edge={square.below}/></g> }
    </g>
  }
  <path d="M0 0H{house.columns * tile_size}"/>
  <path class="wall" d="M-3-80V{house.rows * tile_size + 3}H{house.columns * tile_size + 3}V-80"/>
}

// This is drawn along the bottom of a tile.
view Partition(edge: Edge) {
  match edge {
    :open => {}
    :wall => <path class="wall solid" d="M-50 50H50"/>
    :flap => {
      <path class="wall" d="M-50 50h22M50 50h-22"/>
      <g class="flap outlined">
        <rect x="-23" y="39" width="46" height="22" rx="7" fill="#ffe9f0"/>
        <path d="M-7 47v0M0 44.5v0M7 47v0" stroke="#d9608a" stroke-width="4.5"/>
        <ellipse cy="53" rx="6" ry="4" fill="#d9608a" stroke="none"/>
      </g>
    }
  }
}
