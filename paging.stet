// Fills a chapter's pages with rows of text, and with figures around them. It knows a row only by
// its height, by whether a page may end above it, and by whether it begins a whole block. That's
// one that's kept together and would fit on a page.

// Whether a new page may begin at a line. An avoided break is still taken if the lines that it
// would keep together are taller than a page.
pub type Break = avoided | allowed

// The space above a row is dropped at the top of a page. The first row of a whole block has the
// height of all of it, and only goes where there's room for that.
pub data Row {
  height: Size,
  space_before: Size = 0,
  break_before: Break = :allowed,
  whole_height: Size? = none,
}

pub fn Row.needed_height(self) -> Size { @whole_height else @height }

// A figure comes after the first `rows_before` rows. One that's taller than a page runs over
// `extra_pages` more, and its `height` is what it takes of the last.
pub data Figure { rows_before: Size, space: Size, height: Size, extra_pages: Size = 0 }

pub data Position { page: Size, top: Size, is_at_foot: Bool = false }

// Where each row is and each figure begins. `end_page` is the page after the last.
pub data Placing { rows: List<Position> = [], figures: List<Position> = [], end_page: Size }

pub fn paginate(rows: [Row], figures: [Figure], first_page: Size, page_height: Size) -> Placing {
  require every row in rows { row.height <= row.needed_height() <= page_height }
  require every figure in figures {
    figure.height <= page_height and figure.rows_before <= rows.size
  }

  claim is_paged(rows, result.rows, page_height)
  claim never_turn_back(result.rows)
  claim leave_room_for_whole_blocks(rows, result.rows, page_height)
  claim every at in 1..rows.size { is_kept_if_possible(rows, result.rows, at, page_height) }

  var placing = Placing { end_page: first_page }
  var reached = figures.find_where(figure => figure.rows_before > 0) else figures.size
  while placing.rows.size < rows.size or placing.figures.size < figures.size {
    has_figures = placing.figures.size < reached
    (page, top) =
      put_at_top(edit placing.figures, figures[..reached], placing.end_page, page_height)
    placing.end_page = page + 1

    rest = rows[placing.rows.size..]
    if rest.is_empty() or (has_figures and not group_fits(rest, top, page_height, page_height)) {
      continue
    }

    var foot = Foot { top: page_height, end: placing.figures.size, reached }
    put_text(edit placing.rows, edit foot, rows, figures, Position { page, top }, page_height)
    put_at_foot(edit placing.figures, figures[..foot.end], page, foot.top)
    reached = foot.reached
  }

  placing
}

// Begins a page with the figures that are waiting. Returns the page that they end on, and how far
// down it their space goes, which may be past its foot.
fn put_at_top(
  edit placed: List<Position>,
  reached: [Figure],
  first_page: Size,
  page_height: Size,
) -> (Size, Int) {
  first = placed.size
  var page = first_page, top = 0
  for at in first..reached.size {
    figure = reached[at]
    if at > first and (figure.extra_pages > 0 or top + figure.height > page_height) { break }

    placed.push(Position { page, top })
    page += figure.extra_pages
    top += figure.height + figure.space
  }

  (page, top)
}

// The room that's been set aside at the foot of a page, from `top` down. It's for the figures that
// haven't been placed, up to `end`. Those from there up to `reached` are waiting.
data Foot { top: Size, end: Size, reached: Size }

// Deals with the figures that come before the next row, on a page that's filled down to `bottom`.
fn Foot.reach(edit self, figures: [Figure], next_row: Size, bottom: Size) {
  while figures.get(@reached) is some(figure) and figure.rows_before <= next_row {
    needed = figure.space + figure.height
    if @end == @reached and figure.extra_pages == 0 and bottom + needed <= @top {
      @top -= needed
      @end += 1
    }

    @reached += 1
  }
}

// Fills a page with rows from `start` down, setting room aside for figures as they're reached.
fn put_text(
  edit placed: List<Position>,
  edit foot: Foot,
  rows: [Row],
  figures: [Figure],
  start: Position,
  page_height: Size,
) {
  var top = start.top
  loop {
    bottom = top + rows[placed.size].height
    placed.push(Position { page: start.page, top })

    rest = rows[placed.size..]
    if not is_still_kept(rest, foot.top - bottom) { foot.reach(figures, placed.size, bottom) }
    if rest.is_empty() or not stays_on_page(rest, bottom, foot.top, page_height) { return }

    top = bottom + rest[0].space_before
  }
}

// Stacks the figures that haven't been placed, from `top` down.
fn put_at_foot(edit placed: List<Position>, figures: [Figure], page: Size, top: Size) {
  var bottom = top
  for at in placed.size..figures.size {
    placed.push(Position { page, top: bottom + figures[at].space, is_at_foot: true })
    bottom += figures[at].space + figures[at].height
  }
}

// Whether the first of these rows is kept with the one above it. A whole block that has no room
// there has left its group behind.
fn is_still_kept(rows: [Row], room: Int) -> Bool {
  row = rows.first() else return false
  is_left_behind = row.whole_height is some(height) and row.space_before + height > room
  row.break_before is :avoided and not is_left_behind
}

// Whether the first of these rows goes on a page that has room from `bottom` down to `floor`.
fn stays_on_page(rows: [Row], bottom: Size, floor: Size, page_height: Size) -> Bool {
  require not rows.is_empty()

  claim if result {
    bottom + rows[0].space_before + rows[0].needed_height() <= floor
  }

  top = bottom + rows[0].space_before
  match rows[0].break_before {
    :avoided => top + rows[0].needed_height() <= floor
    :allowed => group_fits(rows, top, floor, page_height)
  }
}

// Whether the first of these rows, and those that are kept with it, fit from `top` down to `floor`.
fn group_fits(rows: [Row], top: Int, floor: Size, page_height: Size) -> Bool {
  require not rows.is_empty()

  room = floor - top
  rows[0].needed_height() <= room
    and rest_fits(rows[1..], room - rows[0].height, page_height - room)
}

// Whether there's room for the leading rows that are each kept with the one before. Their group
// would `gain` more by starting an empty page. A whole block that wouldn't fit even then is no
// longer kept with the rows above it, so the group ends there.
fn rest_fits(rows: [Row], room: Int, gain: Size) -> Bool {
  claim result == kept_rows_fit(rows, room, gain)

  var left = room
  for row in rows {
    if row.break_before is not :avoided { break }
    needed = row.space_before + row.needed_height()
    if needed > left { return row.whole_height is not none and needed > left + gain }

    left -= row.space_before + row.height
  }

  true
}

// Every row has a position inside a page, and comes straight after the row before it.
pub spec fn is_paged(rows: [Row], positions: [Position], page_height: Int) -> Bool {
  positions.size == rows.size
    and (every at in 0..rows.size { positions[at].top + rows[at].height <= page_height })
    and every at in 1..rows.size {
      follows(rows[at], positions[at], rows[at - 1], positions[at - 1])
    }
}

pub spec fn follows(row: Row, position: Position, row_above: Row, above: Position) -> Bool {
  is_below =
    position.page == above.page and position.top == above.top + row_above.height + row.space_before

  is_below or position.page > above.page
}

pub spec fn never_turn_back(positions: [Position]) -> Bool {
  every later in 0..positions.size {
    every earlier in 0..later { positions[earlier].page <= positions[later].page }
  }
}

// Whether a position is past the foot of a line of this height that's at `above`.
pub spec fn is_clear_of(position: Position, above: Position, height: Int) -> Bool {
  position.page > above.page or (position.page == above.page and position.top >= above.top + height)
}

// A whole block begins where there's room for all of it.
pub spec fn leave_room_for_whole_blocks(
  rows: [Row],
  positions: [Position],
  page_height: Int,
) -> Bool {
  positions.size == rows.size
    and every at, row in rows { positions[at].top + row.needed_height() <= page_height }
}

// An avoided break is only taken when the page is full, and has nothing but the lines that are kept
// together, or else above a whole block that couldn't share any page with them. So a group that
// would fit on a page is never split.
pub spec fn is_kept_if_possible(
  rows: [Row],
  positions: [Position],
  at: Int,
  page_height: Int,
) -> Bool {
  if not (0 < at < positions.size <= rows.size) { return false }
  if rows[at].break_before is not :avoided or positions[at].page == positions[at - 1].page {
    return true
  }

  foot =
    positions[at - 1].top + rows[at - 1].height + rows[at].space_before + rows[at].needed_height()
  if rows[at].whole_height is none {
    return foot > page_height and has_only_its_group(rows, positions, at - 1)
  }

  any first in 0..at {
    are_together(rows, positions, first, at - 1) and foot - positions[first].top > page_height
  }
}

// Whether the rows from `first` to `last` are on one page, and each is kept with the one before.
spec fn are_together(rows: [Row], positions: [Position], first: Int, last: Int) -> Bool {
  0 <= first <= last < positions.size <= rows.size
    and positions[first].page == positions[last].page
    and every at in first + 1..=last { rows[at].break_before is :avoided }
}

// Whether every row on this one's page, down to itself, is kept with the first of them.
spec fn has_only_its_group(rows: [Row], positions: [Position], last: Int) -> Bool {
  0 <= last < positions.size <= rows.size and every at in 1..=last {
    positions[at - 1].page != positions[last].page or rows[at].break_before is :avoided
  }
}

// What `rest_fits` finds, in a form that can be taken a row at a time.
spec fn kept_rows_fit(rows: [Row], room: Int, gain: Int) -> Bool {
  if rows.size == 0 or rows[0].break_before is not :avoided { return true }

  needed = rows[0].space_before + rows[0].needed_height()
  if needed > room {
    return rows[0].whole_height is not none and needed > room + gain
  }

  kept_rows_fit(rows[1..], room - rows[0].space_before - rows[0].height, gain)
}
