// Returns the room that's reserved after some changes, each of which may move lines.
fn room_after(changes: [(Str, Bool)]) -> Text {
  var choice = Choice("guess")
  for (text, moves_lines) in changes {
    choice.change_to(text)
    if moves_lines { choice.note_moved_lines() }
  }

  choice.room_for().join(" ")
}

test "room is reserved when a text comes back" {
  expect room_after([("a", true), ("b", true), ("c", true)]) == ""
  expect room_after([("a", true), ("b", true), ("a", true)]) == "a b"
  expect room_after([("a", true), ("b", true), ("c", false), ("a", true)]) == "a b c"
}

test "room grows to take in a new text" {
  expect room_after([("a", true), ("b", true), ("a", true), ("c", false)]) == "a b c"
}

test "a reference that only moved lines by replacing its guess gets no room" {
  expect room_after([("a", true), ("b", false), ("a", false), ("b", false)]) == ""
}
