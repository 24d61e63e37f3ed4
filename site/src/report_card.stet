// Every level with its best grade. Any of them can be played at any time.
import icons { Icon }
import widgets/dialog

import ./game
import ./grades { grade_for }
import ./levels { Level, term, weekdays }
import ./progress
import ./screens
import ./sprites { Portrait }

pub view ReportCard(on.close) {
  live handed_in = term.count(level => progress.best.has(level.title))
  live at_par = term.count(level => progress.best.get(level.title) == level.par)

  <dialog.Dialog class="report" aria-label="Your report card" on.close={on.close()}>
    <header>
      <hgroup>
        <h2>"Your report card"</h2>
        <p>"{@handed_in} of {term.size} handed in, {@at_par} at par"</p>
      </hgroup>
      <button class="ghost icon" aria-label="Close" on.click={on.close()}>
        <Icon name={icons.x}/>
      </button>
    </header>
    for week in 0..term.size / weekdays.size {
      <h3>"Week {week + 1}"</h3>
      <div class="week">
        for day, name in weekdays key day {
          level = term[week * weekdays.size + day]
          <Assignment level={level} day={name} on.pick={screens.play(level)}/>
        }
      </div>
    }
    <footer>
      <p>"Want more? Each pop quiz is a new puzzle."</p>
      <button on.click={screens.take_quiz()}><Icon name={icons.dices}/>"Take a pop quiz"</button>
      <button on.click={screens.open_maker()}><Icon name={icons.pencil}/>"Make a puzzle"</button>
    </footer>
  </dialog.Dialog>
}

view Assignment(level: Level, day: Str, on.pick) {
  live best = progress.best.get(level.title)

  <button
    class="plain assignment"
    aria-current={level.is_same_as(game.level)}
    on.click={on.pick()}
  >
    <small>{day}</small>
    <strong>{level.title}</strong>
    <span class="cast">
      for thing in level.start.places.things() { <Portrait thing={thing}/> }
    </span>
    if @best is some(best) {
      <small class="result">"Best {best}, par {level.par}"</small>
      <span class="mark">{grade_for(best, level.par).mark}</span>
    } else {
      <small>"Par {level.par}"</small>
    }
  </button>
}
