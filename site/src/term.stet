// Three school weeks of puzzles. The tests check each par with the solver.
import ./level { Level, term_level }
import ./setup { read_start }

pub const weekdays: List<Text> = ["Monday", "Tuesday", "Wednesday", "Thursday", "Friday"]

// This is none for a quiz or a homemade puzzle, whatever it's called.
pub fn day_of_term(level: Level) -> Size? {
  if level.origin is :term { term.find_where(it => it.title == level.title) } else { none }
}

pub fn date_of(level: Level) -> Text? {
  day = try day_of_term(level)
  "Week {day / weekdays.size + 1}, {weekdays[day % weekdays.size]}"
}

pub fn level_after(level: Level) -> Level? { term.get((try day_of_term(level)) + 1) }

pub const term: List<Level> = [
  term_level(
    title: "The usual excuse",
    tip: "The homework has to reach the doormat, where the dog is. Reverse arrow 1, and it will chase the dog. Then use arrow 2 to pass the time.",
    home: :cottage,
    start: read_start("homework b2, dog d1, sock d3, vacuum a3", []),
    par: 3,
  ),
  term_level(
    title: "Moving target",
    tip: "Homework has no interest in doors. It only crosses the mat if that's on the way to dinner.",
    home: :flat,
    start: read_start("homework a2, dog e1, vacuum c1, sock e2", ["vacuum > dog"]),
    par: 4,
  ),
  term_level(
    title: "Doggy bag",
    tip: "Being eaten is just another way to travel. Turn the arrow back, and the passenger pops out.",
    home: :cottage,
    start: read_start("homework d3, dog c3, vacuum b1, sock c1", ["vacuum > dog"]),
    par: 4,
  ),
  term_level(
    title: "Second helpings",
    tip: "With two meals on the menu, a thing goes for whichever is fewer steps away.",
    home: :cottage,
    start: read_start("dog b1, homework b3, vacuum d2, sock c1", ["vacuum > homework"]),
    par: 4,
  ),
  term_level(
    title: "Turducken",
    tip: "An eater can be eaten, lunch and all. Its lunch can still pop straight out onto the floor.",
    home: :flat,
    start: read_start("homework a3, dog e3, sandwich e1, sock b1, vacuum c1", [
      "dog > sandwich", "vacuum > homework",
    ]),
    par: 5,
  ),
  term_level(
    title: "Enter the cat",
    tip: "It's a long walk from the far corner, and the cat has taken an interest in long division.",
    home: :bungalow,
    start: read_start("homework e4, dog c2, vacuum b4, sock d4, cat a1", [
      "dog > vacuum", "cat > homework",
    ]),
    par: 5,
  ),
  term_level(
    title: "Who left the bath on?",
    tip: "Homework won't step in a puddle, and nor will the vacuum. Dogs and socks don't mind a bit.",
    home: :flooded_house,
    start: read_start("homework b2, dog a2, vacuum d2, sock c3", ["vacuum > dog"]),
    par: 5,
  ),
  term_level(
    title: "In a flap",
    tip: "Small things slip through cat flaps. The dog and the vacuum are too big, and ignore what they can't reach.",
    home: :cat_house,
    start: read_start("homework a3, dog a2, vacuum a1, sock c1", ["vacuum > dog"]),
    par: 5,
  ),
  term_level(
    title: "The duck ferry",
    tip: "The rubber duck is waterproof, and roomier than it looks. You may have to change boats.",
    home: :flooded_house,
    start: read_start("homework b1, dog c3, vacuum e1, sock b4, duck a2", [
      "duck > homework", "vacuum > dog",
    ]),
    par: 6,
  ),
  term_level(
    title: "Pass the parcel",
    tip: "Everybody wants a turn with the homework. Only some of them are going your way.",
    home: :bungalow,
    start: read_start("homework d3, dog b3, vacuum e4, sock b1, cat c3", [
      "dog > vacuum", "cat > homework",
    ]),
    par: 6,
  ),
  term_level(
    title: "Grandpa is peckish",
    tip: "He has lost his glasses, and one flat white thing is much like another.",
    home: :bungalow,
    start: read_start("homework e3, dog b2, sock a3, vacuum c2, sandwich b1, grandpa d2", [
      "grandpa > homework", "vacuum > sandwich", "dog > sock",
    ]),
    par: 7,
  ),
  term_level(
    title: "Special delivery",
    tip: "A big thing fits through a cat flap perfectly well, as long as it's inside a small one.",
    home: :cat_house,
    start: read_start("homework b3, dog a3, vacuum c1, sock c3, cat a2", [
      "cat > homework", "cat > sock",
    ]),
    par: 7,
  ),
  term_level(
    title: "The long way round",
    tip: "A bigger house, with flaps and puddles. Everyone has their own idea of the shortest way.",
    home: :manor,
    start: read_start("homework e4, dog e2, sock b2, vacuum a2, cat f4", [
      "cat > homework", "dog > sock",
    ]),
    par: 7,
  ),
  term_level(
    title: "Packed lunch",
    tip: "It's one long food chain. Pull on the far end, and see what moves.",
    home: :cat_house,
    start: read_start("homework a3, dog a2, cat d3, sock c4, vacuum c1, sandwich a1", [
      "cat > dog", "cat > sock", "vacuum > sandwich",
    ]),
    par: 8,
  ),
  term_level(
    title: "The final exam",
    tip: "The door is only three tiles away. How hard can it be?",
    home: :manor,
    start: read_start("homework c3, dog b1, grandpa d2, duck b4, sock e2, vacuum c2", [
      "grandpa > dog", "vacuum > homework", "grandpa > duck",
    ]),
    par: 9,
  ),
]
