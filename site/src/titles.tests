test "a title has 1 to 40 characters, however many bytes they take" {
  expect Title.of("") is none and Title.of("a".repeat(41)) is none
  expect Title.of("a") is not none and Title.of("🐕".repeat(40)) is not none
}

test "white space is refused for its length first, and is kept around a name" {
  expect new_title(each("", " ".repeat(41))) fails TitleFault.wrong_length
  expect new_title(" \u{a0}") fails TitleFault.blank
  expect new_title(" A ") == " A "
}
