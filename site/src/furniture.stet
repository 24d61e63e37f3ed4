// Drawings of what stands on the floor. Each fits a tile whose center is the origin.
import ./house { Furniture }

pub view Furnishing(piece: Furniture) {
  <ellipse cy="36" rx="42" ry="8" fill="#35263b" opacity="0.16" stroke="none"/>
  match piece {
    :armchair => <Armchair/>
    :bed => <Bed/>
    :plant => <Plant/>
    :stove => <Stove/>
    :dining_table => <DiningTable/>
    :tub => <Tub/>
  }
}

view Armchair() {
  <path d="M-28 30v8M28 30v8" stroke-width="5"/>
  <rect x="-30" y="-38" width="60" height="56" rx="16" fill="#b9787f"/>
  <path d="M-11-20v1M11-20v1M0-9v1"/>
  <rect x="-28" y="4" width="56" height="27" rx="6" fill="#cf959a"/>
  <rect x="-41" y="-8" width="17" height="40" rx="8" fill="#b9787f"/>
  <rect x="24" y="-8" width="17" height="40" rx="8" fill="#b9787f"/>
}

view Bed() {
  <rect x="-38" y="-44" width="76" height="28" rx="10" fill="#b98d63"/>
  <rect x="-35" y="-30" width="70" height="68" rx="7" fill="#fbf6ec"/>
  <rect x="-22" y="-26" width="44" height="16" rx="7" fill="#fff"/>
  <path d="M-37-4h74v36q0 8-8 8h-58q-8 0-8-8z" fill="#8c9bd1"/>
  <path d="M-37 6h74" fill="none"/>
  <path d="M-20 18v1M0 28v1M20 18v1" stroke="#fdf0b5" stroke-width="6"/>
}

view Plant() {
  <path d="M0 10C-30 6-38-12-36-26-14-26-2-10 0 10z" fill="#7fab78"/>
  <path d="M0 10C30 6 38-12 36-26 14-26 2-10 0 10z" fill="#7fab78"/>
  <path d="M0 10C-18-10-14-32 0-44 14-32 18-10 0 10z" fill="#9bc48d"/>
  <path d="M-17 14h34l-5 24h-24z" fill="#cf8f6d"/>
  <rect x="-21" y="6" width="42" height="10" rx="3" fill="#dca384"/>
}

view Stove() {
  <rect x="-37" y="-38" width="74" height="76" rx="6" fill="#e9e5df"/>
  <ellipse cx="-17" cy="-24" rx="12" ry="6" fill="#857a88"/>
  <ellipse cx="17" cy="-24" rx="12" ry="6" fill="#857a88"/>
  <path d="M-37-10h74"/>
  <path d="M-21-2h1M-7-2h1M7-2h1M21-2h1" stroke-width="5"/>
  <rect x="-26" y="7" width="52" height="23" rx="4" fill="#eebd7e"/>
}

view DiningTable() {
  <path d="M-30 8v30h8V8M30 8v30h-8V8" fill="#b98d63"/>
  <path d="M-41-10v20q41 26 82 0v-20" fill="#d98f86"/>
  <ellipse cy="-10" rx="41" ry="22" fill="#ebb0a7"/>
  <ellipse cx="-8" cy="-9" rx="15" ry="8" fill="#fff"/>
  <path d="M16-24h12v13q-6 4-12 0z" fill="#a9cfe0"/>
}

view Tub() {
  <path d="M-26 28l-4 9M26 28l4 9M-32-4v-24q0-8 9-8t9 8" fill="none" stroke-width="4"/>
  <path d="M-14-24v20" stroke="#6fbfe8" stroke-width="6"/>
  <circle cx="4" cy="-8" r="10" fill="#fff"/>
  <circle cx="21" cy="-10" r="13" fill="#fff"/>
  <path d="M-39 0h78q0 31-24 31h-30q-24 0-24-31z" fill="#f7f7f4"/>
  <rect x="-43" y="-6" width="86" height="9" rx="4" fill="#fff"/>
}

pub view Puddle() {
  <path
    d="M-38-22C-36-44-12-36 2-40S40-42 41-18 34 4 41 20 22 44 4 39-34 46-40 24-34-2-38-22z"
    fill="#7cc8f0"
    stroke="#4a9fd4"
  />
  <path d="M-24-18q6-6 12 0t12 0M0 22q6-6 12 0t12 0M-26 8q5-5 10 0" fill="none" stroke="#e6f6ff"/>
}

pub view Doormat() {
  <rect x="-43" y="-41" width="86" height="82" rx="9" fill="#ffd447" stroke="#35263b"/>
  <rect
    x="-35"
    y="-33"
    width="70"
    height="66"
    rx="5"
    fill="none"
    stroke="#a8700f"
    stroke-dasharray="5 6"
  />
  <g fill="#7a4d05" stroke="none" font-size="17" font-weight="800" text-anchor="middle">
    <text y="-3">"HAND"</text>
    <text y="16">"IN"</text>
  </g>
}
