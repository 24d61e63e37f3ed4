import ./examples { circle }

test "the same arrows under other numbers, or in another house, make another puzzle" {
  arrows = circle().arrows
  expect key_for(Layout { ..circle(), arrows: arrows[..2] + arrows[2..].reversed() })
    != key_for(circle())
  expect key_for(Layout { ..circle(), home: :flat }) != key_for(circle())
}
