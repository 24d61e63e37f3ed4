// The chart of who eats whom, drawn in chalk. Its arrows are the game's controls.
import ./chart { Arrow }
import ./events { events_between }
import ./game
import ./geometry { Point }
import ./hints
import ./narration { forecast }
import ./seating { Span, board_width, seating_for }
import ./sprites { Sprite, color_of }

pub view Chalkboard() {
  live seating = seating_for(game.level.start.places.things(), game.level.start.chart.arrows)
  live seat_radius = if @seating.is_in_pairs { 25.0 } else { 31.0 }
  live caption = if game.is_won {
    "The homework is handed in."
  } else if game.considered is some(index) {
    position = game.current.position
    forecast(events_between(position.places, position.after(game.routes, index).places))
  } else {
    hints.advice else "Pick an arrow to turn it around."
  }

  <Board>
    <svg
      class.pairs={@seating.is_in_pairs}
      viewBox="0 0 {board_width} {@seating.height}"
      role="group"
      aria-label="The food chain"
      key={game.level.title}
    >
      if @seating.is_in_pairs {
        <path class="divider" d="M{board_width / 2} 12V{@seating.height - 4}"/>
      }
      for at, seat in @seating.seats key at {
        <g class="seat" data-thing={seat.thing.name} transform="translate({seat.at.svg()})">
          <title>{seat.thing.title}</title>
          <circle r={@seat_radius} fill="#fffaf0" stroke={color_of(seat.thing)} stroke-width="4"/>
          <g transform="scale({(0.58 * @seat_radius / 31.0).to_fixed(2)})">
            <Sprite thing={seat.thing}/>
          </g>
        </g>
      }
      for index, arrow in game.current.position.chart.arrows key index {
        <ChalkArrow
          index={index}
          arrow={arrow}
          span={@seating.spans[index]}
          seat_radius={@seat_radius}
        />
      }
    </svg>
    <p role="status" class.advice={hints.advice == @caption}>{@caption}</p>
  </Board>
}

pub view Board(children: view()) {
  <section class="chalkboard">
    <h2>"Who eats whom"</h2>
    children()
  </section>
}

// A clicked arrow keeps the focus without showing it, and is given it again when a dialog closes or
// the window comes to the front. That isn't the player asking for a preview.
fn is_focus_ringed() -> Bool {
  not Window.find(".arrow:focus-visible", "data-number").is_empty()
}

// An arrow is laid out in pecking order and then flipped by a class, so that it swings as it turns.
view ChalkArrow(index: Size, arrow: Arrow, span: Span, seat_radius: F64) {
  live is_flipped = Int(arrow.eater) > Int(arrow.meal)
  live tail = span.from
  live head = span.to
  live reach = @tail.distance_to(@head) / 2.0 - seat_radius - 5.0
  live is_horizontal = (@head.x - @tail.x).abs() > (@head.y - @tail.y).abs()
  live beside = if @is_horizontal { Point { x: 0.0, y: -29.0 } } else { Point { x: 29.0, y: 0.0 } }

  <g
    class="arrow"
    class.suggested={hints.suggested_index == index}
    data-number={index + 1}
    role="button"
    tabindex="0"
    aria-label="Reverse: {arrow.eater.title} eats {arrow.meal.title}"
    aria-disabled={game.is_won}
    transform="translate({@tail.toward(@head, 0.5).svg()})"
    on.pointerenter={game.consider(index)}
    on.pointerleave={game.consider(none)}
    on.focus={if is_focus_ringed() { game.consider(index) }}
    on.blur={if game.considered == index { game.consider(none) }}
    on.click={game.reverse_arrow(index)}
    on.keydown.enter={game.reverse_arrow(index)}
    on.keydown.space.prevent={game.reverse_arrow(index)}
  >
    <g transform="rotate({@tail.degrees_to(@head)})">
      <rect class="target" x={-@reach} y="-28" width={@reach * 2.0} height="56" rx="28"/>
      <g class="needle" class.flipped={@is_flipped}>
        <path d="M{3.0 - @reach} 0H{@reach - 8.0}"/>
        <path class="head" d="M{@reach - 2.0} 0l-15-9v18z"/>
      </g>
    </g>
    <circle class="pivot" r="18"/>
    <text y="4">"eats"</text>
    <text class="numeral" y="5" transform="translate({@beside.svg()})">"{index + 1}"</text>
  </g>
}
