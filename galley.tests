fn lines_ending_at(ends: [Size]) -> List<Line> { ends.map(end => Line { end, height: 1 }) }

test "lines have to cover the text in order, and keep its characters whole" {
  expect divides(lines_ending_at([2, 4]), "abcd")
  expect divides(lines_ending_at([0, 4, 4]), "abcd")
  expect divides(lines_ending_at([0]), "")
  expect not divides([], "")
  expect not divides(lines_ending_at([2, 3]), "abcd")
  expect not divides(lines_ending_at([5]), "abcd")
  expect not divides(lines_ending_at([3, 2, 4]), "abcd")
  expect not divides(lines_ending_at([1, 2]), "é")
}

// The block is a picture, two lines of text, another picture and a last line.
fn lines_of_span(start: Size, end: Size) -> (Size, Size) {
  extent = extent_of(Span { start, end }, lines_ending_at([0, 5, 10, 10, 15]))
  (extent.first, extent.last)
}

test lines_of_span {
  0, 0   => (0, 0)
  4, 4   => (1, 1)
  5, 5   => (2, 2)
  10, 10 => (3, 3)
  15, 15 => (4, 4)
  2, 5   => (1, 1)
  5, 10  => (2, 2)
  4, 6   => (1, 2)
  9, 15  => (2, 4)
  0, 2   => (1, 1)
  10, 12 => (4, 4)
}
