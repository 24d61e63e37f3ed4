// The chart of who eats whom.
import ./things { Thing }

pub data Arrow { eater: Thing, meal: Thing }

pub fn Arrow.reversed(self) -> Arrow { Arrow { eater: @meal, meal: @eater } }

pub type Chart { pub readonly arrows: List<Arrow> }
  // Nothing eats itself, and no two things eat each other.
  claim every one in @arrows {
    every other in @arrows { one != other.reversed() }
  }
  // No arrow is drawn twice.
  claim every later in 0..@arrows.size {
    every earlier in 0..later { @arrows[earlier] != @arrows[later] }
  }

pub fn Chart.new() -> Chart { Chart { arrows: [] } }

pub fn Chart.lets_eat(self, eater: Thing, meal: Thing) -> Bool {
  @arrows.has(Arrow { eater, meal })
}

// Returns false if the arrow points at its own tail, or joins two things that are joined already.
pub fn Chart.add(edit self, arrow: Arrow) -> Bool {
  spec is_joined = old @lets_eat(arrow.eater, arrow.meal) or old @lets_eat(arrow.meal, arrow.eater)
  claim result == (arrow.eater != arrow.meal and not is_joined)
  claim @arrows == if result { old @arrows + [arrow] } else { old @arrows }

  if arrow.eater == arrow.meal or @arrows.has(arrow) or @arrows.has(arrow.reversed()) {
    return false
  }

  @arrows.push(arrow)
  true
}

// An arrow keeps its index whichever way it points. The player sees its number, which is one more.
pub fn Chart.reverse(edit self, index: Size) {
  require index < @arrows.size
  claim @arrows == (old @arrows).with_item_at(index, (old @arrows)[index].reversed())

  @arrows[index] = @arrows[index].reversed()
}
