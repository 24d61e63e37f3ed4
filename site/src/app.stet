// The page: the house on one side, the chart on the other, and whichever dialog is open.
import icons { Icon }
import widgets/toasts
import widgets/tooltips

import ./chalkboard { Chalkboard }
import ./controls { Controls }
import ./game
import ./help { Help }
import ./keys
import ./note { Note }
import ./progress
import ./report_card { ReportCard }
import ./roster { Roster }
import ./sound
import ./sprites { Portrait }
import ./stage { Stage }
import ./verdict { Verdict }

// Nothing is saved but the player's results and whether the sound is on.
claim never uses Storage.set except [progress.record_if_won, sound.toggle]

type Overlay = report | rules

var overlay: Overlay? = none

// After the last day of term comes the report card.
fn go_to_next_level() {
  game.dismiss_verdict()
  if game.level.is_quiz() {
    game.open_quiz()
  } else if game.level.following() is some(level) {
    game.open_level(level)
  } else {
    @overlay = :report
  }
}

view Page() {
  <div class="page" on.keydown={keys.press(event)}>
    <Masthead/>
    <main>
      <div class="scene">
        <hgroup>
          <h2>
            if game.level.date() is some(date) { <span class="date">{date}</span> " " }
            {game.level.title}
          </h2>
          <p>{game.level.tip}</p>
        </hgroup>
        <Stage/>
        <Roster/>
      </div>
      <div class="desk">
        <Chalkboard/>
        <Controls on.next={go_to_next_level()}/>
        <Note/>
      </div>
    </main>
    if @overlay == Overlay.report {
      <ReportCard on.close={@overlay = none}/>
    } else if @overlay == Overlay.rules {
      <Help on.close={@overlay = none}/>
    } else if game.shows_verdict {
      <Verdict on.next={go_to_next_level()}/>
    }
    <toasts.ToastList/>
    <tooltips.Tooltips/>
  </div>
}

view Masthead() {
  <header>
    <Portrait thing={:homework} mood={:hungry}/>
    <hgroup>
      <h1>"The Homework " <em>"Bites Back"</em></h1>
      <p>"Reverse who eats whom, and get the homework to the front door."</p>
    </hgroup>
    <button
      class="ghost icon"
      aria-label="Sound"
      data-tip="Sound"
      aria-pressed={sound.is_on}
      on.click={sound.toggle()}
    >
      <Icon name={if sound.is_on { icons.volume_2 } else { icons.volume_x }}/>
    </button>
    <button aria-label="Rules" on.click={@overlay = :rules}>
      <Icon name={icons.book_open}/><span class="wide-only">"Rules"</span>
    </button>
    <button aria-label="Levels" on.click={@overlay = :report}>
      <Icon name={icons.graduation_cap}/><span class="wide-only">"Levels"</span>
    </button>
  </header>
}
