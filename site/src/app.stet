import icons { Icon }
import widgets/toasts
import widgets/tooltips

import ./chalkboard { Chalkboard }
import ./controls { Controls }
import ./game
import ./note { Note }
import ./report_card { ReportCard }
import ./roster { Roster }
import ./sprites { Portrait }
import ./stage { Stage }
import ./verdict { Verdict }

var shows_report = false

// After the last day of term comes the report card.
fn go_to_next_level() {
  game.dismiss_verdict()
  if game.level.following() is some(level) { game.open_level(level) } else { @shows_report = true }
}

view Page() {
  <div class="page">
    <Masthead/>
    <main>
      <div class="scene">
        <hgroup>
          <h2>
            if game.level.date() is some(date) { <span class="date">{date}</span> " " }
            {game.level.title}
          </h2>
          <p>{game.level.tip}</p>
        </hgroup>
        <Stage/>
        <Roster/>
      </div>
      <div class="desk">
        <Chalkboard/>
        <Controls on.next={go_to_next_level()}/>
        <Note/>
      </div>
    </main>
    if @shows_report {
      <ReportCard on.close={@shows_report = false}/>
    } else if game.shows_verdict {
      <Verdict on.next={go_to_next_level()}/>
    }
    <toasts.ToastList/>
    <tooltips.Tooltips/>
  </div>
}

view Masthead() {
  <header>
    <Portrait thing={:homework} mood={:hungry}/>
    <hgroup>
      <h1>"The Homework " <em>"Bites Back"</em></h1>
      <p>"Reverse who eats whom, and get the homework to the front door."</p>
    </hgroup>
    <button aria-label="Levels" on.click={@shows_report = true}>
      <Icon name={icons.graduation_cap}/><span class="wide-only">"Levels"</span>
    </button>
  </header>
}
