// The lemmas which show that the same position always moves the same way.
part of position

proof fn same_places_step_alike(routes: Routes, chart: Chart, one: Places, other: Places) {
  require one.is_same_as(other)
  claim step_all(routes, chart, one).is_same_as(step_all(routes, chart, other))

  prove every eater: Thing {
    every meal: Thing {
      distance_to_meal(routes, chart, one, eater, meal)
        == distance_to_meal(routes, chart, other, eater, meal)
    }
  }

  prove every eater: Thing {
    nearest_meal(routes, chart, one, eater) == nearest_meal(routes, chart, other, eater)
  }
}

// Each eater's meals are settled by those of the eaters before it.
proof fn same_places_feed_alike(
  chart: Chart,
  before: Places,
  other_before: Places,
  stepped: Places,
  other_stepped: Places,
  fed: Places,
  other_fed: Places,
  turns: Size,
) {
  require before.is_same_as(other_before) and stepped.is_same_as(other_stepped)
  require is_fairly_fed(chart, before, stepped, fed)
    and is_fairly_fed(chart, other_before, other_stepped, other_fed)
  require every eater: Thing { had_its_turn(chart, before, stepped, fed, eater) }
  require every eater: Thing {
    had_its_turn(chart, other_before, other_stepped, other_fed, eater)
  }

  claim every eater: Thing {
    every meal: Thing {
      if Int(eater) < turns {
        (fed.holder(meal) == eater) == (other_fed.holder(meal) == eater)
      }
    }
  }

  decreases turns

  if turns > 0 {
    same_places_feed_alike(
      chart,
      before,
      other_before,
      stepped,
      other_stepped,
      fed,
      other_fed,
      turns - 1,
    )
  }
}
