// The lemmas about chains of eaters that layout.stet's claims rest on.
part of layout

proof fn outermost_is_present(layout: Layout, thing: Thing, limit: Size) {
  require layout.obeys_rules()
  claim if layout.spot(thing) != :absent and layout.nesting(thing, limit: limit) is some(found) {
    layout.spot(found.outermost) != :absent
  }

  decreases limit

  if limit > 0 and layout.spot(thing) is :inside(eater) {
    outermost_is_present(layout, eater, limit - 1)
  }
}

pub proof fn same_meals_are_as_deep(one: Layout, other: Layout, thing: Thing, stomachs: Size) {
  require every meal: Thing {
    if other.spot(meal) is :inside(_) { one.spot(meal) == other.spot(meal) }
  }

  claim if one.is_at_most_deep(thing, stomachs) { other.is_at_most_deep(thing, stomachs) }
  decreases stomachs

  if stomachs > 0 and other.spot(thing) is :inside(eater) {
    same_meals_are_as_deep(one, other, eater, stomachs - 1)
  }
}
