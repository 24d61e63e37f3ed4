// The rules, as the player reads them.
import icons { Icon }
import widgets/dialog
import widgets/shortcuts

import ./keys
import ./sprites { Portrait }
import ./things { Thing }

pub view Help(on.close) {
  <dialog.Dialog class="help" aria-label="House rules" on.close={on.close()}>
    <header>
      <h2>"House rules"</h2>
      <button class="ghost icon" aria-label="Close" on.click={on.close()}>
        <Icon name={icons.x}/>
      </button>
    </header>
    <p>
      "Get the homework onto the yellow mat at the front door, in as few reversals as you can. " "It has to be on the floor. The teacher won't accept a dog with homework in it."
    </p>
    <Moves/>
    <h3>"Pecking order"</h3>
    <Lineup label="Pecking order" things={Thing.all}/>
    <p>
      "If two meals are equally near, the earlier one is chased. Earlier things also eat first. " "If two routes are equally short, things prefer up, then right, then down, then left."
    </p>
    <h3>"Only these fit through cat flaps"</h3>
    <Lineup label="Small things" things={Thing.all.filter(thing => thing.fits_flaps)}/>
    <h3>"Only these will step in puddles"</h3>
    <Lineup label="Waders" things={Thing.all.filter(thing => thing.wades)}/>
    <h3>"Keys"</h3>
    <p>
      "Press an arrow's number to reverse it. Point at it, or tab to it, to see what would happen."
    </p>
    <shortcuts.Sheet commands={keys.standing_commands}/>
  </dialog.Dialog>
}

view Moves() {
  <ol>
    <li><b>"You reverse one arrow."</b>" If its meal was inside its eater, out it pops."</li>
    <li>
      <b>"Everything takes one step,"</b>
      " all at once, toward the nearest meal that it can reach. " "Swallowed things just ride along, and can't be chased."
    </li>
    <li>
      <b>"Everything swallows the meals that it meets,"</b>
      " on one tile or head-on. " "So an eater with nowhere to run is eaten by what it has just let out."
    </li>
  </ol>
}

view Lineup(label: Str, things: [Thing]) {
  <ul class="lineup" aria-label={label}>
    for thing in things { <li><Portrait thing={thing}/>{thing.title}</li> }
  </ul>
}
