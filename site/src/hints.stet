// Looks ahead from the current position: briefly to spot a dead end, and at length for a hint.
import ./game
import ./solver { Outlook, Search, long_slices, positions_per_slice }

const brief_slices = 10

// Each of these is tied to a revision of the game, so neither outlives the position that it's
// about.
var asked_at: Int? = none
var last_outlook: (Int, Outlook)? = none

live is_asked = @asked_at == game.revision

live outlook: Outlook? = if @last_outlook is some((revision, found)) and revision == game.revision {
  found
} else {
  none
}

pub live suggested_index: Size? = if @is_asked and @outlook is some(:wins_by(moves)) {
  moves.first()
} else {
  none
}

pub live advice: Text? = match @outlook {
  some(:dead_end) => "The homework can't reach the door from here. Undo, or start over."
  _ if not @is_asked => none
  none => "Thinking…"
  some(:unknown) => "I can't find a way from here. Undo a few moves, and ask again."
  some(:wins_by(moves)) => moves.first().map(
    index => "Try arrow {index + 1}. You can finish in {moves.size.with_noun("reversal", "reversals")}."
  )
}

pub fn ask() {
  game.consider(none)  // A preview would cover the advice.
  @asked_at = game.revision
}

task look_ahead {
  restart on game.revision, @is_asked

  var search = Search(game.routes, game.current.position)
  slices = if @is_asked { long_slices } else { brief_slices }
  for _ in 0..slices {
    await sleep(1ms)
    found = search.explore(positions_per_slice)
    if found == :unknown { continue }
    @last_outlook = (game.revision, found)
    return
  }

  if @is_asked { @last_outlook = (game.revision, :unknown) }
}
