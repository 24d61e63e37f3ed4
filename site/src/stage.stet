// The picture of the house, with everything in it.
import ./house { House }
import ./scenery { Scenery, view_box }

pub view Stage(home: House) {
  <svg class="stage" viewBox={view_box(home)} role="img" aria-label="The house">
    <Scenery home={home}/>
  </svg>
}
