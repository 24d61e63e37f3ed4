// The six homes that a puzzle can be set in. A Home says which one it is, and its House is the
// floor plan. blueprint.stet explains the marks.
import ./blueprint { build }
import ./house { House }

// These names are written into links and storage.
pub table Home  | title: Str {
  cottage       | "Cottage"
  flat          | "Flat"
  bungalow      | "Bungalow"
  cat_house     | "Cat house"
  flooded_house | "Flooded house"
  manor         | "Manor"
}

pub fn Home.house(self) -> House {
  match self {
    :cottage => cottage
    :flat => flat
    :bungalow => bungalow
    :cat_house => cat_house
    :flooded_house => flooded_house
    :manor => manor
  }
}

const cottage = build("""
  +--+--+--+--+--+
  |lA l. h. hD hP|
  +  +  +  +  +  +
  |l. l. h. h. h.|
  +  +  +  +  +  +
  |l. l. h. h. h.|
  +--+--+--+--+--+
  """)

const flat = build("""
  +--+--+--+--+--+
  |kS k.|h. hD h.|
  +  +  +  +  +  +
  |k. k. h. h. h.|
  +  +  +  +--+  +
  |k. kT|l. l. l.|
  +--+--+--+--+--+
  """)

const bungalow = build("""
  +--+--+--+--+--+
  |b. b. hD k. k.|
  +  +  +  +  +  +
  |bB b.|h.|k. kS|
  +--+  +  +  +--+
  |l. l. l. l. l.|
  +  +  +  +  +  +
  |lP l. lA l. l.|
  +--+--+--+--+--+
  """)

const cat_house = build("""
  +--+--+--+--+--+
  |h. hD:k. k. kS|
  +  +  +  +  +  +
  |h. hP|k. kT k.|
  +  +--+--+--+  +
  |l. l. l.:b. b.|
  +  +  +  +  +  +
  |lA l. l. b. bB|
  +--+--+--+--+--+
  """)

const flooded_house = build("""
  +--+--+--+--+--+
  |wW w. w~ hD h.|
  +  +  +  +  +  +
  |w. w. w~|h. h.|
  +  +--+  +  +  +
  |b. b. l. l~ l~|
  +  +  +  +  +  +
  |bB b.|l. l. lA|
  +--+--+--+--+--+
  """)

const manor = build("""
  +--+--+--+--+--+--+
  |bB b.|h. hD k. kS|
  +  +  +  +  +  +  +
  |b. b.:h. h.|k. k.|
  +  +--+--+  +  +  +
  |w. w~ l. l~ k. kT|
  +  +  +  +  +  +  +
  |wW w.|lA l.:k. k.|
  +--+--+--+--+--+--+
  """)
