// A line on what each thing is doing.
import ./game
import ./narration { activity }
import ./sprites { Portrait }

pub view Roster() {
  <ul class="roster" aria-label="What everything is doing, in pecking order">
    for thing in game.current.position.places.things().sorted_by(thing => Int(thing)) {
      <li>
        <Portrait thing={thing}/>
        <span><b>{thing.title}</b>" {activity(game.current.position, game.chases, thing)}"</span>
      </li>
    }
  </ul>
}
