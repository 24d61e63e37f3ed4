// The maker's Check button, its finding, and what can be done with a puzzle that has a par and a
// title.
import icons { Icon }

import ./checking { Finding, examine }
import ./draft
import ./layout { Layout }
import ./level { Level, homemade }
import ./screens
import ./sharing { CopyLink, Keep }
import ./titles { title_refusal }

var finding: Finding? = none

live layout = draft.puzzle.layout

// Every edit but to the title changes the layout, whether it's made here, undone or in another tab.
task drop_finding {
  restart on @layout

  run_check.stop()
  @finding = none
}

action run_check(layout: Layout) {
  skip if running

  @finding = none
  @finding = await examine(layout)
}

pub view CheckPanel() {
  live is_all_placed = @layout.waiting().is_empty()
  live is_titled = title_refusal(draft.title_field) is none
  live level: Level? = if @is_titled and @finding is some(:solved(solved)) {
    homemade(draft.puzzle.title, solved)
  } else {
    none
  }

  <section class="checker">
    <p class="finding" role="status">
      match @finding {
        some(:solved(solved)) => "Par is {solved.par}."
        some(:unwinnable) => "This puzzle can't be won."
        some(:too_big) => "This puzzle is too big to check."
        _ if run_check.running => "Checking…"
        _ if @is_all_placed => "Not checked yet."
        else => "Place everything, and then check."
      }
    </p>
    <button
      class.primary={@finding is not some(:solved(_))}
      disabled={not @is_all_placed}
      on.click={run_check(@layout)}
    >
      <Icon name={icons.check}/>"Check"
    </button>
    <div class="uses">
      <button
        class.primary={@level is not none}
        disabled={@level is none}
        on.click={if @level is some(level) { screens.play(level) }}
      >
        <Icon name={icons.play}/>"Play"
      </button>
      <Keep level={@level}/>
      <CopyLink level={@level}/>
    </div>
  </section>
}
