// One try at a level: where things stand, and how they got that way.
import ./events { Event, events_between, opening_events }
import ./level { Level }
import ./plays { played, wins }
import ./position { Position }
import ./routes { Routes }

// An attempt knows its own level, so whichever one Undo or Redo brings back, its parts still agree.
// `moves` lists the arrows that were reversed, by index, and only exists for the proof.
pub type Attempt {
  pub readonly level: Frozen<Level>,
  pub readonly routes: Frozen<Routes>,
  pub readonly position: Position,
  pub readonly reversals: Size = 0,
  pub readonly events: List<Event>,
  moves: ProofOnly<List<Size>> = proof_only([]),
}
  claim @routes.house == @level.home.house()
  // Just that many reversals lead from the start of the level to this position.
  claim @reversals == @moves.size
  claim played(@routes, @level.start, @moves) is some(end) and identical(end, @position)

pub fn Attempt.new(level: Level) -> Attempt {
  claim identical(result.level.value, level) and result.reversals == 0
  claim result.events == opening_events(level.start)

  Attempt {
    level: Frozen.of(level),
    routes: Frozen.of(Routes(level.home.house())),
    position: level.start,
    events: opening_events(level.start),
  }
}

pub fn Attempt.is_won(self) -> Bool {
  claim result == wins(@routes, @level.start, @moves)

  @position.is_won(@routes.house)
}

// What a saved result says: that this many reversals do win this level.
pub spec fn Attempt.is_true_win(self) -> Bool {
  wins(@routes, @level.start, @moves) and @moves.size == @reversals
}

// This is none once the homework has been handed in, or if the chart has no such arrow.
pub fn Attempt.after(self, index: Size) -> Attempt? {
  claim (result is none) == (@is_won() or index >= @position.chart.arrows.size)
  claim if result is some(next) {
    identical(next.level, @level)
      and identical(next.position, @position.after(@routes, index))
      and next.reversals == @reversals + 1
      and next.events == @events + events_between(@position.places, next.position.places)
  }

  if @is_won() or index >= @position.chart.arrows.size { return none }
  position = @position.after(@routes, index)
  events = @events + events_between(@position.places, position.places)
  Attempt {
    ..self,
    position,
    reversals: @reversals + 1,
    events,
    moves: proof_only(@moves + [index]),
  }
}

pub fn Attempt.restarted(self) -> Attempt {
  claim identical(result.level, @level) and result.reversals == 0
  claim result.events == opening_events(@level.start)

  Attempt {
    level: @level,
    routes: @routes,
    position: @level.start,
    events: opening_events(@level.start),
  }
}
