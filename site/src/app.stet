// The page: the house on one side, the chart on the other, and whichever dialog is open.
import icons { Icon }
import widgets/dialog
import widgets/toasts
import widgets/tooltips

import ./arrow_list { ArrowList }
import ./chalkboard { Chalkboard }
import ./check_panel { CheckPanel }
import ./controls { Controls, Extras }
import ./draft
import ./floor_plan { FloorPlan }
import ./game
import ./help { Help }
import ./keys
import ./maker { HomePicker, MakerTools, TitleField }
import ./note { Note }
import ./progress
import ./report_card { ReportCard }
import ./roster { Roster }
import ./screens
import ./shelf
import ./sound
import ./sprites { Portrait }
import ./stage { Stage }
import ./term { date_of, level_after }
import ./verdict { Verdict }
import ./warning { SaveWarning }

// Nothing is saved but the player's results, the draft, whether the sound is on, and files. Those
// are the kept puzzles, which storage.records writes by a task that a claim can't name.
claim never uses Storage.set except [
  progress.record_if_won,
  draft.save,
  sound.toggle,
  Storage.set_file,
]

// The draft only changes by the player's own edits and their Undo, unless they say yes to
// replacing it.
claim never uses draft.save except [
  draft.open,
  draft.make,
  draft.type_title,
  draft.undo_step,
  draft.redo_step,
  draft.replace_with,
]

claim before draft.replace_with(_) { dialog.confirm returned true }

// A kept puzzle is only deleted after a yes.
claim before shelf.delete(_) { dialog.confirm returned true }

// After the last day of term, or a homemade puzzle, comes the report card.
fn go_to_next_level() {
  game.dismiss_verdict()
  if game.level.origin is :quiz(_) {
    screens.take_quiz()
  } else if level_after(game.level) is some(level) {
    screens.play(level)
  } else {
    screens.show_overlay(:report)
  }
}

view Page() {
  <div class="page" on.keydown={keys.press(event)}>
    <Masthead/>
    <main>
      match screens.showing {
        :game => <Game/>
        :maker => <Maker/>
        :checking => <Checking/>
      }
    </main>
    if screens.overlay == screens.Overlay.report {
      <ReportCard on.close={screens.show_overlay(none)}/>
    } else if screens.overlay == screens.Overlay.rules {
      <Help on.close={screens.show_overlay(none)}/>
    } else if game.shows_verdict and screens.showing == :game {
      <Verdict on.next={go_to_next_level()}/>
    }
    <dialog.ConfirmDialog/>
    <SaveWarning/>
    <toasts.ToastList/>
    <tooltips.Tooltips/>
  </div>
}

view Game() {
  <div class="scene">
    <hgroup>
      <h2>
        if date_of(game.level) is some(date) { <span class="date">{date}</span> " " }
        if game.level.origin is :homemade(_) { <span class="date">"Homemade"</span> " " }
        <span class="title">{game.level.title}</span>
      </h2>
      <p>{game.level.tip}</p>
    </hgroup>
    <Stage/>
    <Roster/>
  </div>
  <div class="desk">
    <Chalkboard/>
    <Controls on.next={go_to_next_level()}/>
    <Extras/>
    <Note/>
  </div>
}

view Maker() {
  <div class="scene">
    <hgroup><h2>"Set your own homework"</h2></hgroup>
    <FloorPlan/>
  </div>
  <div class="desk">
    <MakerTools/>
    <CheckPanel/>
    <TitleField/>
    <HomePicker/>
    <ArrowList/>
  </div>
}

view Checking() {
  <div class="checking">
    <Portrait thing={:homework} mood={:scared}/>
    <p role="status">"Checking that this puzzle can be won…"</p>
    <button on.click={screens.back_to_game()}>"Cancel"</button>
  </div>
}

view Masthead() {
  <header>
    <Portrait thing={:homework} mood={:hungry}/>
    <hgroup>
      <h1>"The Homework " <em>"Bites Back"</em></h1>
      <p>"Reverse who eats whom, and get the homework to the front door."</p>
    </hgroup>
    <button
      class="ghost icon"
      aria-label="Sound"
      data-tip="Sound"
      aria-pressed={sound.is_on}
      on.click={sound.toggle()}
    >
      <Icon name={if sound.is_on { icons.volume_2 } else { icons.volume_x }}/>
    </button>
    <button aria-label="Rules" on.click={screens.show_overlay(:rules)}>
      <Icon name={icons.book_open}/><span class="wide-only">"Rules"</span>
    </button>
    <button aria-label="Levels" on.click={screens.show_overlay(:report)}>
      <Icon name={icons.graduation_cap}/><span class="wide-only">"Levels"</span>
    </button>
  </header>
}
