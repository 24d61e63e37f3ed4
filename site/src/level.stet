// A puzzle that's ready to be played: one of the term's, a pop quiz or a homemade one.
import ./checking { Solved }
import ./homes { Home }
import ./layout { Layout, Puzzle, layout_of }
import ./position { Position }
import ./titles { Title }

// A homemade puzzle can have any title, so a title alone doesn't say which level this is.
pub type Origin = term | quiz(number: Int) | homemade(Solved)

// `par` is the fewest reversals that win.
pub type Level {
  pub readonly title: Text,
  pub readonly tip: Text,
  pub readonly home: Home,
  pub readonly start: Position,
  pub readonly par: Size,
  pub readonly origin: Origin,
}
  claim if @origin is :homemade(solved) {
    @home == solved.layout.home
      and identical(@start, solved.start)
      and @par == solved.par
      and 1 <= @title.char_count() <= 40
  }

pub fn term_level(title: Str, tip: Str, home: Home, start: Position, par: Size) -> Level {
  Level { title, tip, home, start, par, origin: :term }
}

pub fn numbered_quiz(number: Int, home: Home, start: Position, par: Size) -> Level {
  Level {
    title: "Pop quiz no. {number}",
    tip: "Surprise! This one was made up on the spot. It can be done, and it won't go on your report card.",
    home,
    start,
    par,
    origin: :quiz(number),
  }
}

pub fn homemade(title: Title, solved: Solved) -> Level {
  claim result.title == title and result.homemade_layout() == solved.layout

  Level {
    title,
    tip: "Somebody set this one at home. It has been checked, and it can be done.",
    home: solved.layout.home,
    start: solved.start,
    par: solved.par,
    origin: :homemade(solved),
  }
}

pub fn Level.homemade_layout(self) -> Layout? {
  if @origin is :homemade(solved) { solved.layout } else { none }
}

pub fn Level.is_same_as(self, other: Level) -> Bool {
  @title == other.title and @homemade_layout() == other.homemade_layout()
}

// A copy of the level's start, for the maker.
pub fn Level.puzzle(self) -> Puzzle { Puzzle { title: @title, layout: layout_of(@home, @start) } }
