// Every level and kept puzzle, with its best grade. Any of them can be played at any time.
import icons { Icon }
import widgets/dialog

import ./game
import ./grades { grade_for }
import ./keeping { key_for }
import ./layout { Puzzle }
import ./progress
import ./screens
import ./shelf
import ./sprites { Portrait }
import ./term { term, weekdays }
import ./things { Thing }

pub view ReportCard(on.close) {
  live handed_in = term.count(level => progress.best.has(level.title))
  live at_par = term.count(level => progress.best.get(level.title) == level.par)

  <dialog.Dialog class="report" aria-label="Your report card" on.close={on.close()}>
    <header>
      <hgroup>
        <h2>"Your report card"</h2>
        <p>"{@handed_in} of {term.size} handed in, {@at_par} at par"</p>
      </hgroup>
      <button class="ghost icon" aria-label="Close" on.click={on.close()}>
        <Icon name={icons.x}/>
      </button>
    </header>
    <div class="more">
      <p class="wide-only">"Want more? Each pop quiz is a new puzzle."</p>
      <button on.click={screens.take_quiz()}><Icon name={icons.dices}/>"Take a pop quiz"</button>
      <button on.click={screens.open_maker()}><Icon name={icons.pencil}/>"Make a puzzle"</button>
    </div>
    for week in 0..term.size / weekdays.size {
      <h3>"Week {week + 1}"</h3>
      <div class="week">
        for day, name in weekdays key day {
          level = term[week * weekdays.size + day]
          <Assignment
            label={name}
            title={level.title}
            cast={level.start.places.things()}
            par={level.par}
            best={progress.best.get(level.title)}
            is_current={level.is_same_as(game.level)}
            on.pick={screens.play(level)}
          />
        }
      </div>
    }
    <MyPuzzles/>
  </dialog.Dialog>
}

view MyPuzzles() {
  <h3>"My puzzles"</h3>
  <div class="week mine" tabindex="-1">
    for kept in shelf.by_title key key_for(kept.puzzle.layout) {
      Puzzle { title, layout } = kept.puzzle
      <div class="kept">
        <Assignment
          label={layout.home.title}
          title={title}
          cast={layout.cast()}
          par={kept.par}
          best={kept.best}
          is_current={game.level.homemade_layout() == layout}
          on.pick={screens.play_kept(kept.puzzle)}
        />
        <button
          class="ghost icon small delete"
          aria-label="Delete {title}"
          on.click={shelf.ask_to_delete(kept.puzzle)}
        >
          <Icon name={icons.trash_2}/>
        </button>
      </div>
    }
    if shelf.by_title.is_empty() {
      <p>"Puzzles that you keep will be here, yours or a friend's."</p>
    }
  </div>
}

view Assignment(
  label: Str,
  title: Str,
  cast: [Thing],
  par: Size,
  best: Size?,
  is_current: Bool,
  on.pick,
) {
  <button class="plain assignment" aria-current={is_current} on.click={on.pick()}>
    <small>{label}</small>
    <strong>{title}</strong>
    <span class="cast">
      for thing in cast { <Portrait thing={thing}/> }
    </span>
    if best is some(fewest) {
      <small class="result">"Best {fewest}, par {par}"</small>
      <span class="mark">{grade_for(fewest, par).mark}</span>
    } else {
      <small>"Par {par}"</small>
    }
  </button>
}
