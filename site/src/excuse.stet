// Writes the note to the teacher, which is a true account of who ate whom.
import ./events { Event }
import ./narration { sentence, the }
import ./places { Places }
import ./things { Thing }

pub const greeting = "Dear Ms. Okafor,"

const connectives: List<Text> = ["then ", "after that, ", "naturally, ", "next, ", "I swear "]

pub fn account_of(events: [Event]) -> Text {
  if events.is_empty() { return "Nothing has eaten my homework. Yet." }
  var text = "I can explain."
  told = incidents(events)
  for at, incident in told {
    connective = if at == 0 { "" } else { connectives[(at - 1) % connectives.size] }
    again = if told[..at].has(incident) { " again" } else { "" }
    text += " {sentence("{connective}{incident}{again}")}"
  }

  text
}

// Popping out and at once eating one's eater is told as a single incident.
fn incidents(events: [Event]) -> List<Text> {
  var told = List<Text>()
  for at, event in events {
    (eater, meal) = (name_of(event.eater), name_of(event.meal))
    escape = Event { kind: :pop, eater: event.meal, meal: event.eater }
    if event.kind == :pop {
      told.push("{eater} coughed up {meal}")
    } else if at > 0 and events[at - 1] == escape {
      told[told.size - 1] = "{eater} bit back and ate {meal}"
    } else {
      told.push("{eater} ate {meal}")
    }
  }

  told
}

// How the note ends, once the homework has reached the door.
pub fn ending(events: [Event], places: Places) -> Text {
  was_eaten = events.any(event => event.meal == :homework)
  closing = if was_eaten {
    "Anyway, here it is, only slightly damp."
  } else {
    "Anyway, here it is."
  }

  stowaways = places.contents(:homework).map(name_of)
  if stowaways.is_empty() {
    closing
  } else {
    "{closing} P.S. It still contains {stowaways.join(" and ")}."
  }
}

fn name_of(thing: Thing) -> Text {
  if thing == :homework { "my homework" } else { the(thing) }
}
