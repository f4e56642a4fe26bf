const free = Row { height: 1 }
const kept = Row { height: 1, break_before: :avoided }

fn pages_of(rows: [Row]) -> List<Size> { paginate(rows, 0, 3).map(position => position.page) }

test "a page is filled before the next one begins" {
  expect pages_of([]).is_empty()
  expect pages_of([free, free, free, free]) == [0, 0, 0, 1]
}

test "rows that are kept together move to the next page together" {
  expect pages_of([free, free, kept, free]) == [0, 0, 0, 1]
  expect pages_of([free, free, free, kept]) == [0, 0, 1, 1]
}

test "a group that's taller than a page gets a fresh one, and is split where that's full" {
  expect pages_of([free, free, kept, kept, kept, free]) == [0, 1, 1, 1, 2, 2]
}

test "the space above a row counts, except at the top of a page" {
  spaced = Row { height: 1, space_before: 1 }
  expect paginate([spaced, spaced, spaced], 0, 4)
    == [Position { page: 0, top: 0 }, Position { page: 0, top: 2 }, Position { page: 1, top: 0 }]
}

type Small = Int where 0 <= it <= 4

test "a page ends early only for a reason" (shapes: List<(Small, Small, Break)>) {
  rows = shapes.map(((height, space_before, break_before)) => {
    Row { height, space_before, break_before }
  })

  positions = paginate(rows, 0, 12)
  for at in 1..rows.size {
    var end = at + 1
    while rows[at].break_before is :allowed and rows.get(end)?.break_before == :avoided { end += 1 }

    needed = rows[at..end].sum(row => row.space_before + row.height)
    is_full = positions[at - 1].top + rows[at - 1].height + needed > 12
    expect (positions[at].page != positions[at - 1].page) == is_full
  }
}
