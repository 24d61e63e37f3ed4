// The homework is in the dog, which is in the vacuum.
fn nested() -> Places {
  var places = Places()
  places.put_on_floor(:vacuum, 3)
  places.put_on_floor(:homework, 1)
  places.put_on_floor(:dog, 2)
  places.swallow(:dog, :homework)
  places.swallow(:vacuum, :dog)
  places
}

test "a swallowed thing travels with its outermost holder" {
  var places = nested()
  places.put_on_floor(:vacuum, 9)
  expect places.tile_under(:homework) == 9
  expect places.floor_tile(:homework) is none
  expect places.contents(:vacuum) == [:dog]
}

test "a thing that's put back on the floor keeps what it has swallowed" {
  var places = nested()
  places.put_on_floor(:dog, 4)
  expect places.contents(:vacuum) == []
  expect places.holder(:homework) == Thing.dog
  expect places.tile_under(:homework) == 4
}

test "only the things in this house are listed, in the order that they came" {
  expect nested().things() == [:vacuum, :homework, :dog]
  expect nested().tile_under(:cat) is none
}
