// The maker's chalkboard, on which arrows are added, switched, turned and removed.
import icons { Icon }

import ./chalkboard { Board }
import ./chart { Arrow }
import ./draft
import ./sprites { Portrait }
import ./things { Thing }

pub view ArrowList() {
  live refusal = draft.edit_refusal_about(:arrows)

  <Board>
    <ol class="arrows" tabindex="-1">
      for index, arrow in draft.puzzle.layout.arrows key index {
        <Row index={index} arrow={arrow}/>
      }
    </ol>
    <NewArrow/>
    <p role="status" class.refusal={@refusal is not none}>
      {@refusal else "Up to nine arrows. 1 and 2 are fixed."}
    </p>
  </Board>
}

view Row(index: Size, arrow: Arrow) {
  <li>
    <b>"{index + 1}"</b>
    <Portrait thing={arrow.eater}/>
    <span class="words">"{arrow.eater.title} eats {arrow.meal.title}"</span>
    <Portrait thing={arrow.meal}/>
    <label>
      <input
        type="checkbox"
        role="switch"
        aria-label="Already eaten, arrow {index + 1}"
        checked={draft.puzzle.layout.is_already_eaten(arrow)}
        on.change={draft.make(:set_eaten(index, checked))}
      />
      "Already eaten"
    </label>
    <button
      class="ghost icon turn"
      aria-label="Turn arrow {index + 1}"
      data-tip="Turn"
      on.click={draft.make(:turn_arrow(index))}
    >
      <Icon name={icons.arrow_left_right}/>
    </button>
    <button
      class="ghost icon"
      aria-label="Remove arrow {index + 1}"
      data-tip="Remove"
      on.click={draft.make(:remove_arrow(index))}
    >
      <Icon name={icons.trash_2}/>
    </button>
  </li>
}

view NewArrow() {
  var eater = Thing.dog
  var meal = Thing.vacuum

  <form on.submit={draft.make(:add_arrow(Arrow { eater: @eater, meal: @meal }))}>
    <ThingField label="Eater" thing={edit @eater}/>
    "eats"
    <ThingField label="Meal" thing={edit @meal}/>
    <button aria-label="Add arrow">"Add"</button>
  </form>
}

view ThingField(label: Str, edit thing: Thing) {
  <select aria-label={label} value={edit @thing}>
    for choice in Thing.all { <option value={choice.name}>{choice.title}</option> }
  </select>
}
