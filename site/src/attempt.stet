// One try at a level: where things stand, and how they got that way.
import ./events { Event, events_between }
import ./position { Position }
import ./routes { Routes }

pub type Attempt {
  pub readonly position: Position,
  pub readonly reversals: Size = 0,
  pub readonly events: List<Event> = [],
}

pub fn Attempt.new(start: Position) -> Attempt { Attempt { position: start } }

// This is none once the homework has been handed in, or if the chart has no such link.
pub fn Attempt.after(self, routes: Routes, link: Size) -> Attempt? {
  claim (result is none) == (@position.is_won(routes.home) or link >= @position.chart.arrows.size)
  claim if result is some(next) { next.reversals == @reversals + 1 }

  if @position.is_won(routes.home) or link >= @position.chart.arrows.size { return none }
  position = @position.after(routes, link)
  events = @events + events_between(@position.places, position.places)
  Attempt { position, reversals: @reversals + 1, events }
}
