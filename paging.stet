// Fills a chapter's pages with rows of text, and with figures around them. It knows a row only by
// its height, by whether a page may end above it, and by the room that it needs for those after it.

part proofs/paging

// Whether a new page may begin at a line. An avoided break is still taken if the lines that it
// would keep together are taller than a page.
pub type Break = avoided | allowed

// Rows that are never split between pages, and their height. The first of them only goes where
// there's room for them all. The two kinds differ in what becomes of the rows that are kept above.
pub type Run =
  // A block that's kept together and would fit on a page. If it can't share any page with the rows
  // above, it leaves them behind, and they're placed as if they weren't kept with it.
  | whole_block(Size)

  // Some last lines of a block that isn't whole. They never leave the rows above behind, so their
  // group is only split if it fills a page by itself.
  | tail(Size)

// The space above a row is dropped at the top of a page.
pub data Row {
  height: Size,
  space_before: Size = 0,
  break_before: Break = :allowed,
  begins: Run? = none,

  // This is a count of rows, and only matters if the row would be the first beneath a page's
  // figures. It goes there only if this many of its block do, counting itself.
  fewest_beneath_figures: Size = 1,
}

pub fn Row.needed_height(self) -> Size {
  match @begins {
    some(:whole_block(height)) | some(:tail(height)) => height
    none => @height
  }
}

pub fn Row.begins_whole_block(self) -> Bool { @begins is some(:whole_block(_)) }

// A figure comes after the first `rows_before` rows. One that's taller than a page runs over
// `extra_pages` more, and its `height` is what it takes of the last.
pub data Figure { rows_before: Size, space: Size, height: Size, extra_pages: Size = 0 }

pub data Position { page: Size, top: Size, is_at_foot: Bool = false }

// Where each row is and each figure begins. `end_page` is the page after the last.
pub data Placing { rows: List<Position> = [], figures: List<Position> = [], end_page: Size }

pub fn paginate(rows: [Row], figures: [Figure], first_page: Size, page_height: Size) -> Placing {
  require every row in rows { row.height <= row.needed_height() <= page_height }
  require every figure in figures {
    figure.height <= page_height and figure.rows_before <= rows.size
  }

  claim terminates
  claim result.rows.size == rows.size and result.figures.size == figures.size
  claim places_rows(result, rows, first_page, page_height)
  claim places_figures(result, figures, first_page, page_height)
  claim sets_figures_around_rows(result, rows, figures)
  claim wastes_no_space(result, rows, figures)
  claim leaves_no_page_blank(result, figures, first_page)
  claim keeps_groups(result, rows, figures, page_height)
  claim opens_at(result, figures, first_page)

  var placing = Placing { end_page: first_page }
  var reached = figures.find_where(figure => figure.rows_before > 0) else figures.size
  while placing.rows.size < rows.size or placing.figures.size < figures.size {
    invariant is_sound(placing, rows, figures, first_page, page_height)
    invariant have_been_reached(figures, reached, placing.rows.size, rows.size)
    invariant if placing.end_page == first_page {
      placing.rows.size == 0
        and placing.figures.size == 0
        and (reached > 0) == (figures.first()?.rows_before == 0)
    } else {
      if figures.first()?.rows_before == 0 {
        placing.figures.size > 0
      } else {
        placing.rows.size > 0
      }
    }

    decreases rows.size - placing.rows.size + figures.size - placing.figures.size

    spec before = placing
    has_figures = placing.figures.size < reached
    (page, top) = put_at_top(edit placing.figures, figures, reached, placing.end_page, page_height)
    spec end_of_top = placing.figures.size

    var foot = Foot { top: page_height, end: placing.figures.size, reached }
    rest = rows[placing.rows.size..]
    if not rest.is_empty() and (not has_figures or fits_beneath_figures(rest, top, page_height)) {
      put_text(edit placing.rows, edit foot, rows, figures, Position { page, top }, page_height)
    }

    put_at_foot(edit placing.figures, figures, foot, page)
    placing.end_page = page + 1
    reached = foot.reached

    proof a_page_keeps_it_sound(
      before, placing, rows, figures, first_page, page_height, end_of_top, top, foot.top,
    )
  }

  placing
}

// Begins a page with the figures that are waiting. Returns the page that they end on, and how far
// down it their space goes, which may be past its foot.
fn put_at_top(
  edit placed: List<Position>,
  figures: [Figure],
  reached: Size,
  first_page: Size,
  page_height: Size,
) -> (Size, Int) {
  proved require placed.size <= reached <= figures.size
  proved require every figure in figures { figure.height <= page_height }

  spec start = (old placed).size

  claim extends(placed, old placed) and placed.size <= reached
  claim (placed.size > start) == (start < reached)
  claim are_at_top(placed, figures, start, placed.size, first_page, result.0, result.1, page_height)

  first = placed.size
  var page = first_page, top = 0
  for at in first..reached {
    figure = figures[at]
    if at > first and (figure.extra_pages > 0 or top + figure.height > page_height) { break }

    placed.push(Position { page, top })
    page += figure.extra_pages
    top += figure.height + figure.space
  }

  (page, top)
}

// The room that's been set aside at the foot of a page, from `top` down. It's for the figures that
// haven't been placed, up to `end`. Those from there up to `reached` are waiting.
data Foot { top: Size, end: Size, reached: Size }

// Deals with the figures that come before the next row, on a page that's filled down to `bottom`.
fn Foot.reach(edit self, figures: [Figure], next_row: Size, bottom: Size) {
  proved require @end <= @reached <= figures.size and bottom <= @top

  claim terminates
  claim bottom <= @top and has_grown(self, old self, figures)
  claim every at in old @reached..@reached { figures[at].rows_before <= next_row }
  claim @reached == figures.size or figures[@reached].rows_before > next_row

  while figures.get(@reached) is some(figure) and figure.rows_before <= next_row {
    decreases figures.size - @reached

    needed = figure.space + figure.height
    if @end == @reached and figure.extra_pages == 0 and bottom + needed <= @top {
      @top -= needed
      @end += 1
    }

    @reached += 1
  }
}

// Fills a page with rows from `start` down, setting room aside for figures as they're reached.
fn put_text(
  edit placed: List<Position>,
  edit foot: Foot,
  rows: [Row],
  figures: [Figure],
  start: Position,
  page_height: Size,
) {
  proved require placed.size < rows.size and not start.is_at_foot
  proved require every row in rows { row.height <= row.needed_height() <= page_height }
  proved require every figure in figures { figure.rows_before <= rows.size }
  proved require foot.top == page_height and foot.end <= foot.reached
  proved require have_been_reached(figures, foot.reached, placed.size, rows.size)
  proved require start.top == 0 or begins_with_room(rows, placed.size, start.top, page_height)

  spec first = (old placed).size
  spec has_room = begins_with_room(rows, first, start.top, page_height)

  claim terminates
  claim extends(placed, old placed) and first < placed.size <= rows.size
  claim are_text(placed, rows, first, start.page, start.top, foot.top, page_height)
  claim has_grown(foot, old foot, figures)
  claim have_been_reached(figures, foot.reached, placed.size, rows.size)
  claim ends_well(placed, rows, first, not has_room and foot.end == old foot.end, page_height)

  // The latest row that began either a group or the page, and its top.
  spec var group = placed.size
  spec var group_top = start.top

  var top = start.top
  loop {
    // The next row has room, above any figures at the foot.
    invariant top + rows[placed.size].needed_height() <= foot.top <= page_height

    // It goes at the start, or else below the last row and its own space.
    invariant top
      == if placed.size == first {
        start.top
      } else {
        placed[placed.size - 1].top + rows[placed.size - 1].height + rows[placed.size].space_before
      }

    invariant have_been_reached(figures, foot.reached, placed.size, rows.size)
    invariant group_top == if group == placed.size { top } else { placed[group].top }

    // A group either began an empty page, or there's room on this one for the rest of it.
    invariant (not has_room and group == first and foot == old foot)
      or kept_rows_fit(
        rows[placed.size + 1..],
        foot.top - top - rows[placed.size].height,
        group_top + page_height - foot.top,
      )
    decreases rows.size - placed.size

    bottom = top + rows[placed.size].height
    placed.push(Position { page: start.page, top })

    rest = rows[placed.size..]
    if not is_still_kept(rest, foot.top - bottom) { foot.reach(figures, placed.size, bottom) }

    // If a whole block has left its group behind, it's these rows that it couldn't join.
    prove are_together(rows, placed, group, placed.size - 1)
    if rest.is_empty() or not stays_on_page(rest, bottom, foot.top, page_height) { return }

    top = bottom + rest[0].space_before
    spec group = if rest[0].break_before is :avoided { group } else { placed.size }
    spec group_top = if rest[0].break_before is :avoided { group_top } else { top }
  }
}

// Stacks the figures that have room at the foot of a page.
fn put_at_foot(edit placed: List<Position>, figures: [Figure], foot: Foot, page: Size) {
  proved require placed.size <= foot.end <= figures.size

  spec start = (old placed).size

  claim extends(placed, old placed) and placed.size == foot.end
  claim are_at_foot(
    placed,
    figures,
    start,
    page,
    foot.top,
    foot.top + room_for(figures, foot.end) - room_for(figures, start),
  )

  var bottom = foot.top
  for at in placed.size..foot.end {
    placed.push(Position { page, top: bottom + figures[at].space, is_at_foot: true })
    bottom += figures[at].space + figures[at].height
  }
}

// Whether the first of these rows is kept with the one above it. A whole block that has no room
// there has left its group behind.
fn is_still_kept(rows: [Row], room: Int) -> Bool {
  row = rows.first() else return false
  is_left_behind = row.begins_whole_block() and row.space_before + row.needed_height() > room
  row.break_before is :avoided and not is_left_behind
}

// Whether the first of these rows goes on a page that has room from `bottom` down to `floor`.
fn stays_on_page(rows: [Row], bottom: Size, floor: Size, page_height: Size) -> Bool {
  require not rows.is_empty()

  claim if result {
    bottom + rows[0].space_before + rows[0].needed_height() <= floor
  }

  top = bottom + rows[0].space_before
  match rows[0].break_before {
    :avoided => top + rows[0].needed_height() <= floor
    :allowed => group_fits(rows, top, floor, page_height)
  }
}

// Whether enough of these rows go on a page whose figures take it up as far as `top`.
fn fits_beneath_figures(rows: [Row], top: Int, page_height: Size) -> Bool {
  require not rows.is_empty()

  if not group_fits(rows, top, page_height, page_height) { return false }

  var bottom = top
  for at in 1..rows[0].fewest_beneath_figures {
    bottom += rows[at - 1].height
    if rows[at].break_before is :allowed
        and not group_fits(rows[at..], bottom, page_height, page_height) {
      return false
    }
  }

  true
}

// Whether the first of these rows, and those that are kept with it, fit from `top` down to `floor`.
fn group_fits(rows: [Row], top: Int, floor: Size, page_height: Size) -> Bool {
  require not rows.is_empty()

  room = floor - top
  rows[0].needed_height() <= room
    and rest_fits(rows[1..], room - rows[0].height, page_height - room)
}

// Whether there's room for the leading rows that are each kept with the one before. Their group
// would `gain` more by starting an empty page. A whole block that wouldn't fit even then is no
// longer kept with the rows above it, so the group ends there.
fn rest_fits(rows: [Row], room: Int, gain: Size) -> Bool {
  claim result == kept_rows_fit(rows, room, gain)

  var left = room
  for row in rows {
    if row.break_before is not :avoided { break }
    needed = row.space_before + row.needed_height()
    if needed > left { return row.begins_whole_block() and needed > left + gain }

    left -= row.space_before + row.height
  }

  true
}

// The rows are in order and inside their pages, and a whole block begins where there's room for all
// of it.
pub spec fn places_rows(placing: Placing, rows: [Row], first_page: Int, page_height: Int) -> Bool {
  placing.rows.size <= rows.size and every at, position in placing.rows {
    first_page <= position.page < placing.end_page
      and not position.is_at_foot
      and position.top + rows[at].needed_height() <= page_height
      and every above in 0..at {
        is_clear_of(position, placing.rows[above], rows[above].height)
      }
  }
}

// The figures are in order and inside their pages, and one that's split begins at the top of a
// page.
pub spec fn places_figures(
  placing: Placing,
  figures: [Figure],
  first_page: Int,
  page_height: Int,
) -> Bool {
  placing.figures.size <= figures.size and every at, position in placing.figures {
    first_page <= position.page
      and position.page + figures[at].extra_pages < placing.end_page
      and position.top + figures[at].height <= page_height
      and (figures[at].extra_pages == 0 or (position.top == 0 and not position.is_at_foot))
      and every above in 0..at {
        is_after_figure(position, placing.figures[above], figures[above])
      }
  }
}

// A figure is either below all the text on its page, or above it. It's past the rows before it.
pub spec fn sets_figures_around_rows(placing: Placing, rows: [Row], figures: [Figure]) -> Bool {
  placing.rows.size <= rows.size
    and placing.figures.size <= figures.size
    and every index, start in placing.figures {
      every at, position in placing.rows {
        position.page < start.page
          or if start.is_at_foot and position.page == start.page {
            position.top + rows[at].height <= start.top
          } else {
            at >= figures[index].rows_before and is_after_figure(position, start, figures[index])
          }
      }
    }
}

// Whether a position is past the foot of a line of this height that's at `above`.
pub spec fn is_clear_of(position: Position, above: Position, height: Int) -> Bool {
  position.page > above.page or (position.page == above.page and position.top >= above.top + height)
}

// Only another figure at the foot of a page comes below one that's there.
pub spec fn is_after_figure(position: Position, start: Position, figure: Figure) -> Bool {
  last_page = start.page + figure.extra_pages
  position.page > last_page
    or (position.page == last_page
      and position.top >= start.top + figure.height
      and (position.is_at_foot or not start.is_at_foot))
}

// Each row comes straight after the one before it, or else at the top of a page, or straight
// beneath a figure that's there.
pub spec fn wastes_no_space(placing: Placing, rows: [Row], figures: [Figure]) -> Bool {
  placing.rows.size <= rows.size
    and placing.figures.size <= figures.size
    and every at, position in placing.rows {
      if at > 0 and placing.rows[at - 1].page == position.page {
        position.top == placing.rows[at - 1].top + rows[at - 1].height + rows[at].space_before
      } else {
        position.top == 0 or any index, start in placing.figures {
          position.page == start.page + figures[index].extra_pages
            and position.top == start.top + figures[index].height + figures[index].space
        }
      }
    }
}

pub spec fn leaves_no_page_blank(placing: Placing, figures: [Figure], first_page: Int) -> Bool {
  first_page <= placing.end_page and every page in first_page..placing.end_page {
    has_text_on(placing, page) or has_figure_on(placing, figures, page)
  }
}

pub spec fn has_text_on(placing: Placing, page: Int) -> Bool {
  any position in placing.rows { position.page == page }
}

pub spec fn has_figure_on(placing: Placing, figures: [Figure], page: Int) -> Bool {
  placing.figures.size <= figures.size and any index, start in placing.figures {
    start.page <= page <= start.page + figures[index].extra_pages
  }
}

// Whichever comes first, a figure or a row, is on the first page.
pub spec fn opens_at(placing: Placing, figures: [Figure], first_page: Int) -> Bool {
  opening = if figures.first()?.rows_before == 0 { placing.figures } else { placing.rows }
  opening.size == 0 or opening[0].page == first_page
}

// A group that would fit on a page is never split.
pub spec fn keeps_groups(
  placing: Placing,
  rows: [Row],
  figures: [Figure],
  page_height: Int,
) -> Bool {
  placing.rows.size <= rows.size and every at in 1..=placing.rows.size {
    at == rows.size
      or (at < placing.rows.size and placing.rows[at].page == placing.rows[at - 1].page)
      or may_end_page(placing, rows, figures, at, page_height)
  }
}

// An avoided break is only taken when the page is full, and has nothing but the lines that are kept
// together, or else above a whole block that couldn't share any page with them.
pub spec fn may_end_page(
  placing: Placing,
  rows: [Row],
  figures: [Figure],
  at: Int,
  page_height: Int,
) -> Bool {
  positions = placing.rows
  if not (0 < at <= positions.size <= rows.size and at < rows.size) { return false }
  if rows[at].break_before is not :avoided { return true }

  foot =
    positions[at - 1].top + rows[at - 1].height + rows[at].space_before + rows[at].needed_height()
  if not rows[at].begins_whole_block() {
    return foot > page_height
      and has_only_its_group(rows, positions, at - 1)
      and not has_figure_on(placing, figures, positions[at - 1].page)
  }

  any first in 0..at {
    are_together(rows, positions, first, at - 1) and foot - positions[first].top > page_height
  }
}

// Whether the rows from `first` to `last` are on one page, and each is kept with the one before.
spec fn are_together(rows: [Row], positions: [Position], first: Int, last: Int) -> Bool {
  0 <= first <= last < positions.size <= rows.size
    and positions[first].page == positions[last].page
    and every at in first + 1..=last { rows[at].break_before is :avoided }
}

// Whether every row on this one's page, down to itself, is kept with the first of them.
spec fn has_only_its_group(rows: [Row], positions: [Position], last: Int) -> Bool {
  0 <= last < positions.size <= rows.size and every at in 1..=last {
    positions[at - 1].page != positions[last].page or rows[at].break_before is :avoided
  }
}

// What `rest_fits` finds, in a form that can be taken a row at a time.
spec fn kept_rows_fit(rows: [Row], room: Int, gain: Int) -> Bool {
  if rows.size == 0 or rows[0].break_before is not :avoided { return true }

  needed = rows[0].space_before + rows[0].needed_height()
  if needed > room { return rows[0].begins_whole_block() and needed > room + gain }

  kept_rows_fit(rows[1..], room - rows[0].space_before - rows[0].height, gain)
}
