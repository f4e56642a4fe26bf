const free = Row { height: 1 }
const kept = Row { height: 1, break_before: :avoided }

fn pages_of(rows: [Row]) -> List<Size> {
  paginate(rows, [], 0, 3).rows.map(position => position.page)
}

test "a page is filled before the next one begins" {
  expect pages_of([]).is_empty()
  expect pages_of([free, free, free, free]) == [0, 0, 0, 1]
}

test "rows that are kept together move to the next page together" {
  expect pages_of([free, free, kept, free]) == [0, 0, 0, 1]
  expect pages_of([free, free, free, kept]) == [0, 0, 1, 1]
}

test "a group that's taller than a page gets a fresh one, and is split where that's full" {
  expect pages_of([free, free, kept, kept, kept, free]) == [0, 1, 1, 1, 2, 2]
}

test "the space above a row counts, except at the top of a page" {
  spaced = Row { height: 1, space_before: 1 }
  expect paginate([spaced, spaced, spaced], [], 0, 4).rows
    == [Position { page: 0, top: 0 }, Position { page: 0, top: 2 }, Position { page: 1, top: 0 }]
}

type Small = Int where 0 <= it <= 4

test "a page ends early only for a reason" (shapes: List<(Small, Small, Break)>) {
  rows = shapes.map(((height, space_before, break_before)) => {
    Row { height, space_before, break_before }
  })

  positions = paginate(rows, [], 0, 12).rows
  for at in 1..rows.size {
    var end = at + 1
    while rows[at].break_before is :allowed and rows.get(end)?.break_before == :avoided { end += 1 }

    needed = rows[at..end].sum(row => row.space_before + row.height)
    is_full = positions[at - 1].top + rows[at - 1].height + needed > 12
    expect (positions[at].page != positions[at - 1].page) == is_full
  }
}

// Gives each row's page and top, and then each figure's, on pages that are 6 tall.
fn places_of(rows: [Row], figures: [Figure]) -> Text {
  placing = paginate(rows, figures, 0, 6)
  places =
    [placing.rows, placing.figures].map(each => each.map(at => "{at.page}:{at.top}").join(" "))
  places.join(" | ")
}

fn after(rows_before: Size, height: Size) -> Figure { Figure { rows_before, space: 1, height } }

test "figures that fit are stacked at the foot, and text goes on above them" {
  expect places_of([free, free, free], [after(1, 1), after(2, 1)]) == "0:0 0:1 1:0 | 0:3 0:5"
  expect places_of([free], [after(1, 4)]) == "0:0 | 0:2"
}

test "a figure that doesn't fit waits for the next page, and so do those behind it" {
  expect places_of([free, free], [after(1, 5), after(1, 1)]) == "0:0 0:1 | 1:0 2:0"
}

test "a page can have figures at both its top and its foot" {
  expect places_of([free, free], [after(0, 1), after(1, 1)]) == "0:2 0:3 | 0:0 0:5"
}

test "a figure isn't reached until the rows that are kept together have been placed" {
  expect places_of([free, kept, kept], [after(1, 3)]) == "0:0 0:1 0:2 | 1:0"
  expect places_of([free] + List.filled(6, kept), [after(1, 3)]).ends_with("0:5 1:0 | 1:3")
}

test "a figure is reached before a whole block that leaves its group behind" {
  whole = Row { ..kept, height: 6, begins: :whole_block(6) }
  expect places_of([free, whole], [after(1, 2)]) == "0:0 1:0 | 0:4"
}

test "a group isn't split to make room for a figure" {
  expect places_of([free, kept, kept], [after(0, 3)]) == "1:0 1:1 1:2 | 0:0"
  expect places_of([free, free, kept, kept], [after(1, 2)]) == "0:0 1:0 1:1 1:2 | 0:4"
}

// The block could share an empty page with the row above it, so it isn't parted from it.
test "a whole block doesn't leave its group behind to make room for a figure" {
  whole = Row { ..kept, height: 5, begins: :whole_block(5) }
  expect places_of([free, whole], [after(0, 1)]) == "1:0 1:1 | 0:0"
  expect places_of([free, free, whole], [after(1, 1)]) == "0:0 1:0 1:1 | 0:5"
}

test "only the space beneath a figure may run off the page" {
  expect places_of([Row { height: 0 }], [after(0, 5)]) == "0:6 | 0:0"
  expect places_of([Row { height: 0 }], [after(0, 6)]) == "1:0 | 0:0"
}

test "a figure that's taller than a page has nothing above it" {
  tall = Figure { ..after(1, 1), extra_pages: 1 }
  flat = Figure { rows_before: 1, space: 0, height: 0 }
  expect places_of([free], [tall, flat, tall, after(1, 1)]) == "0:0 | 1:0 2:2 3:0 4:2"
  expect places_of([], [Figure { ..flat, rows_before: 0 }, Figure { ..tall, rows_before: 0 }])
    == " | 0:0 1:0"
}
