// Fills pages with lines. It knows a line only by its height, and by whether a page may end above
// it.

import ./numbering

// Whether a new page begins at a line. An avoided break is still taken if the lines that it would
// keep together are taller than a page.
pub type Break = avoided | allowed | new_page | right_page

// The space above a row is dropped at the top of a page.
pub data Row { height: Size, space_before: Size = 0, break_before: Break = :allowed }

pub data Position { page: Size, top: Size }

// Returns the position of each row.
pub fn paginate(rows: [Row], page_height: Size) -> List<Position> {
  require every row in rows { row.height <= page_height }

  claim is_paged(rows, result, page_height)
  claim never_turn_back(result)
  claim every at in 1..rows.size { is_kept_if_possible(rows, result, at, page_height) }

  var positions = List<Position>()
  for at, row in rows {
    // A group either began its own page, or there's room on this one for the rest of it.
    invariant if at > 0 {
      has_only_its_group(rows, positions, at - 1)
        or positions[at - 1].top + rows[at - 1].height + kept_height(rows[at..]) <= page_height
    }

    if at == 0 {
      positions.push(Position { page: 0, top: 0 })
      continue
    }

    above = positions[at - 1]
    bottom = above.top + rows[at - 1].height
    positions.push(
      if stays_on_page(rows[at..], page_height - bottom) {
        Position { page: above.page, top: bottom + row.space_before }
      } else {
        Position { page: page_after(above.page, row.break_before), top: 0 }
      }
    )
  }

  positions
}

// Whether the first of these rows goes on a page that has this much room left.
fn stays_on_page(rows: [Row], room: Int) -> Bool {
  require not rows.is_empty(), room >= 0

  claim if result { rows[0].space_before + rows[0].height <= room }

  match rows[0].break_before {
    :avoided => rows[0].space_before + rows[0].height <= room
    :allowed => group_fits(rows, room)
    :new_page | :right_page => false
  }
}

// Whether there's room for the first of these rows, and for those that are kept with it.
fn group_fits(rows: [Row], room: Int) -> Bool {
  require not rows.is_empty(), room >= 0

  claim result == (rows[0].space_before + rows[0].height + kept_height(rows[1..]) <= room)

  var left = room
  for at, row in rows {
    invariant left >= 0
      and if at == 0 {
        left == room
      } else {
        left - kept_height(rows[at..])
          == room - rows[0].space_before - rows[0].height - kept_height(rows[1..])
      }

    if at > 0 and row.break_before is not :avoided { break }
    left -= row.space_before + row.height
    if left < 0 { return false }
  }

  true
}

fn page_after(page: Size, break_before: Break) -> Size {
  leaves_blank = break_before is :right_page and numbering.side_of(page) is :right
  if leaves_blank { page + 2 } else { page + 1 }
}

// Every row has a position inside a page, and comes straight after the row before it.
pub spec fn is_paged(rows: [Row], positions: [Position], page_height: Int) -> Bool {
  positions.size == rows.size
    and (rows.size == 0 or (positions[0].page == 0 and positions[0].top == 0))
    and (every at in 0..rows.size { positions[at].top + rows[at].height <= page_height })
    and every at in 1..rows.size {
      follows(rows[at], positions[at], rows[at - 1], positions[at - 1])
    }
}

// A page is only left blank to reach a right-hand one.
pub spec fn follows(row: Row, position: Position, row_above: Row, above: Position) -> Bool {
  is_below =
    position.page == above.page and position.top == above.top + row_above.height + row.space_before

  is_on_next_page = position.top == 0 and position.page == above.page + 1

  match row.break_before {
    :avoided | :allowed => is_below or is_on_next_page
    :new_page => is_on_next_page
    :right_page => position.top == 0 and position.page == above.page / 2 * 2 + 2
  }
}

pub spec fn never_turn_back(positions: [Position]) -> Bool {
  every later in 0..positions.size {
    every earlier in 0..later { positions[earlier].page <= positions[later].page }
  }
}

// Whether a position is past the foot of a line of this height that's at `above`.
pub spec fn is_clear_of(position: Position, above: Position, height: Int) -> Bool {
  position.page > above.page or (position.page == above.page and position.top >= above.top + height)
}

// An avoided break is only taken when the page is full, and has nothing but the lines that are kept
// together. So a group that would fit on a page is never split.
spec fn is_kept_if_possible(rows: [Row], positions: [Position], at: Int, page_height: Int) -> Bool {
  if not (0 < at < positions.size <= rows.size) { return false }
  if rows[at].break_before is not :avoided or positions[at].page == positions[at - 1].page {
    return true
  }

  bottom = positions[at - 1].top + rows[at - 1].height
  bottom + rows[at].space_before + rows[at].height > page_height
    and has_only_its_group(rows, positions, at - 1)
}

// Whether every row on this one's page, down to itself, is kept with the first of them.
spec fn has_only_its_group(rows: [Row], positions: [Position], last: Int) -> Bool {
  0 <= last < positions.size <= rows.size and every at in 1..=last {
    positions[at - 1].page != positions[last].page or rows[at].break_before is :avoided
  }
}

// The height of the leading rows that are each kept with the one before.
spec fn kept_height(rows: [Row]) -> Int {
  claim result >= 0

  if rows.size == 0 or rows[0].break_before is not :avoided { return 0 }
  rows[0].space_before + rows[0].height + kept_height(rows[1..])
}
