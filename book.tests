fn message(problem: Problem) -> Text { "{problem}" }

test "a problem says where it is" {
  expect message(:unknown_target(:body(3), "map"))
    == `block 3 of the body refers to "map", which isn't a target`

  expect message(:duplicate_target(:front(1), "map"))
    == `block 1 of the front matter has a second target named "map"`

  expect message(:bad_lines(:contents(2)))
    == "the lines measured for entry 2 of the contents don't divide up its whole text in order"

  expect message(:taller_than_page(:body(0)))
    == "block 0 of the body has a line that's taller than page_height"
}
