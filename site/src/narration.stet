// Puts the game into words.
import ./events { Event }
import ./position { Position }
import ./pursuits { Pursuit }
import ./things { Thing }

// A thing's name in the middle of a sentence.
pub fn the(thing: Thing) -> Text {
  if thing == :grandpa { "Grandpa" } else { "the {thing.name}" }
}

pub fn sentence(words: Str) -> Text { "{words[..1].upper_ascii()}{words[1..]}." }

// What a thing is up to, as in "is inside the dog".
pub fn activity(position: Position, pursuits: [Pursuit], thing: Thing) -> Text {
  if position.places.holder(thing) is some(holder) { return "is inside {the(holder)}" }
  if pursuits.first_where(pursuit => pursuit.eater == thing) is some(pursuit) {
    steps = pursuit.route.size - 1
    return "is {steps.with_noun("step", "steps")} from {the(pursuit.meal)}"
  }

  has_meal_on_floor = Thing.all.any(
    meal => position.chart.lets_eat(thing, meal) and position.places.floor_tile(meal) is not none
  )
  if has_meal_on_floor { "can't reach a meal" } else { "has nothing to chase" }
}

pub fn forecast(events: [Event]) -> Text {
  if events.is_empty() { return "Nothing gets eaten on this move." }
  events.map(event => sentence(prediction(event))).join(" ")
}

fn prediction(event: Event) -> Text {
  match event.kind {
    :pop => "{the(event.meal)} will pop out"
    :gulp => "{the(event.eater)} will eat {the(event.meal)}"
  }
}
