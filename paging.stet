// Fills a chapter's pages with lines. It knows a line only by its height, by whether a page may end
// above it, and by whether it begins a whole block. That's one that's kept together and would fit
// on a page.

// Whether a new page may begin at a line. An avoided break is still taken if the lines that it
// would keep together are taller than a page.
pub type Break = avoided | allowed

// The space above a row is dropped at the top of a page. The first row of a whole block has the
// height of all of it, and only goes where there's room for that.
pub data Row {
  height: Size,
  space_before: Size = 0,
  break_before: Break = :allowed,
  whole_height: Size? = none,
}

pub fn Row.needed_height(self) -> Size { @whole_height else @height }

pub data Position { page: Size, top: Size }

// Returns the position of each row.
pub fn paginate(rows: [Row], first_page: Size, page_height: Size) -> List<Position> {
  require every row in rows { row.height <= row.needed_height() <= page_height }

  claim is_paged(rows, result, page_height)
  claim if rows.size > 0 { result[0] == Position { page: first_page, top: 0 } }
  claim never_turn_back(result)
  claim leave_room_for_whole_blocks(rows, result, page_height)
  claim every at in 1..rows.size { is_kept_if_possible(rows, result, at, page_height) }

  // The latest row that began either a group or a page.
  spec var first = 0

  var positions = List<Position>()
  for at, row in rows {
    // A group either began its own page, or there's room on this one for the rest of it.
    invariant if at > 0 {
      room = page_height - positions[at - 1].top - rows[at - 1].height
      are_together(rows, positions, first, at - 1)
        and ((has_only_its_group(rows, positions, at - 1) and positions[first].top == 0)
          or kept_rows_fit(rows[at..], room, positions[first].top))
    } else {
      first == 0
    }

    if at == 0 {
      positions.push(Position { page: first_page, top: 0 })
      continue
    }

    above = positions[at - 1]
    bottom = above.top + rows[at - 1].height
    positions.push(
      if stays_on_page(rows[at..], bottom, page_height) {
        Position { page: above.page, top: bottom + row.space_before }
      } else {
        Position { page: above.page + 1, top: 0 }
      }
    )

    // If a whole block has left its group behind, it's the rows from `first` that it couldn't join.
    prove are_together(rows, positions, first, at - 1)
    prove is_kept_if_possible(rows, positions, at, page_height)

    spec first = if row.break_before is :avoided and positions[at].page == above.page {
      first
    } else {
      at
    }
  }

  positions
}

// Whether the first of these rows goes on a page that's filled down to `bottom`.
fn stays_on_page(rows: [Row], bottom: Size, page_height: Size) -> Bool {
  require not rows.is_empty()

  claim if result {
    bottom + rows[0].space_before + rows[0].needed_height() <= page_height
  }

  top = bottom + rows[0].space_before
  has_room = top + rows[0].needed_height() <= page_height

  match rows[0].break_before {
    :avoided => has_room
    :allowed => has_room and rest_fits(rows[1..], page_height - top - rows[0].height, top)
  }
}

// Whether there's room for the leading rows that are each kept with the one before. Their group
// would `gain` more by starting a new page. A whole block that wouldn't fit even then is no longer
// kept with the rows above it, so the group ends there.
fn rest_fits(rows: [Row], room: Int, gain: Size) -> Bool {
  claim result == kept_rows_fit(rows, room, gain)

  var left = room
  for row in rows {
    if row.break_before is not :avoided { break }
    needed = row.space_before + row.needed_height()
    if needed > left { return row.whole_height is not none and needed > left + gain }

    left -= row.space_before + row.height
  }

  true
}

// Every row has a position inside a page, and comes straight after the row before it.
pub spec fn is_paged(rows: [Row], positions: [Position], page_height: Int) -> Bool {
  positions.size == rows.size
    and (every at in 0..rows.size { positions[at].top + rows[at].height <= page_height })
    and every at in 1..rows.size {
      follows(rows[at], positions[at], rows[at - 1], positions[at - 1])
    }
}

// No page is left blank.
pub spec fn follows(row: Row, position: Position, row_above: Row, above: Position) -> Bool {
  is_below =
    position.page == above.page and position.top == above.top + row_above.height + row.space_before

  is_below or (position.top == 0 and position.page == above.page + 1)
}

pub spec fn never_turn_back(positions: [Position]) -> Bool {
  every later in 0..positions.size {
    every earlier in 0..later { positions[earlier].page <= positions[later].page }
  }
}

// Whether a position is past the foot of a line of this height that's at `above`.
pub spec fn is_clear_of(position: Position, above: Position, height: Int) -> Bool {
  position.page > above.page or (position.page == above.page and position.top >= above.top + height)
}

// A whole block begins where there's room for all of it.
pub spec fn leave_room_for_whole_blocks(
  rows: [Row],
  positions: [Position],
  page_height: Int,
) -> Bool {
  positions.size == rows.size
    and every at, row in rows { positions[at].top + row.needed_height() <= page_height }
}

// An avoided break is only taken when the page is full, and has nothing but the lines that are kept
// together, or else above a whole block that couldn't share any page with them. So a group that
// would fit on a page is never split.
pub spec fn is_kept_if_possible(
  rows: [Row],
  positions: [Position],
  at: Int,
  page_height: Int,
) -> Bool {
  if not (0 < at < positions.size <= rows.size) { return false }
  if rows[at].break_before is not :avoided or positions[at].page == positions[at - 1].page {
    return true
  }

  foot =
    positions[at - 1].top + rows[at - 1].height + rows[at].space_before + rows[at].needed_height()
  if rows[at].whole_height is none {
    return foot > page_height and has_only_its_group(rows, positions, at - 1)
  }

  any first in 0..at {
    are_together(rows, positions, first, at - 1) and foot - positions[first].top > page_height
  }
}

// Whether the rows from `first` to `last` are on one page, and each is kept with the one before.
spec fn are_together(rows: [Row], positions: [Position], first: Int, last: Int) -> Bool {
  0 <= first <= last < positions.size <= rows.size
    and positions[first].page == positions[last].page
    and every at in first + 1..=last { rows[at].break_before is :avoided }
}

// Whether every row on this one's page, down to itself, is kept with the first of them.
spec fn has_only_its_group(rows: [Row], positions: [Position], last: Int) -> Bool {
  0 <= last < positions.size <= rows.size and every at in 1..=last {
    positions[at - 1].page != positions[last].page or rows[at].break_before is :avoided
  }
}

// What `rest_fits` finds, in a form that can be taken a row at a time.
spec fn kept_rows_fit(rows: [Row], room: Int, gain: Int) -> Bool {
  if rows.size == 0 or rows[0].break_before is not :avoided { return true }

  needed = rows[0].space_before + rows[0].needed_height()
  if needed > room {
    return rows[0].whole_height is not none and needed > room + gain
  }

  kept_rows_fit(rows[1..], room - rows[0].space_before - rows[0].height, gain)
}
