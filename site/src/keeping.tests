import ./examples { circle, with_eaten }

// A puzzle that's stored under any other key isn't shown, so the keys must never change.
expect key_for(circle())
  == "g0YQ1hZoaMDesqQCWwKkjMBhW8AJa8D4AcCHN8BhW8D4AcCHN8BhW2jBeWQGwXlkAcF5ZAjBeWQDwC7nwC7nwC7nwC7n"

expect key_for(with_eaten(circle(), [2, 3]))
  == "g0YQ1hZoaMDesqQCWwKkjMBhW8AJa8D4AcCHN8BhW8D4AcCHN8BhW2jBeWQGwXlkAcEkLMBhW8EkLMD4AcAu58Au58Au58Au5w"

test "the same arrows under other numbers, or in another house, make another puzzle" {
  arrows = circle().arrows
  expect key_for(Layout { ..circle(), arrows: arrows[..2] + arrows[2..].reversed() })
    != key_for(circle())
  expect key_for(Layout { ..circle(), home: :flat }) != key_for(circle())
}
