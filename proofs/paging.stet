// What each step of filling a page leaves behind, and why a page that's made of them keeps the
// rules.

part of paging

pub spec fn is_sound(
  placing: Placing,
  rows: [Row],
  figures: [Figure],
  first_page: Int,
  page_height: Int,
) -> Bool {
  opaque

  places_rows(placing, rows, first_page, page_height)
    and places_figures(placing, figures, first_page, page_height)
    and sets_figures_around_rows(placing, rows, figures)
    and wastes_no_space(placing, rows, figures)
    and leaves_no_page_blank(placing, figures, first_page)
    and keeps_groups(placing, rows, figures, page_height)
}

spec fn extends(positions: [Position], earlier: [Position]) -> Bool {
  earlier.size <= positions.size and every at in 0..earlier.size { positions[at] == earlier[at] }
}

// The first few figures come after rows that have been placed. Once all the rows are, so do the
// rest.
spec fn have_been_reached(figures: [Figure], reached: Int, placed_rows: Int, rows: Int) -> Bool {
  0 <= reached <= figures.size
    and (placed_rows < rows or reached == figures.size)
    and every at in 0..reached { figures[at].rows_before <= placed_rows }
}

// The room that the first few figures would take at the foot of a page.
spec fn room_for(figures: [Figure], end: Int) -> Int {
  claim result >= 0

  if not (0 < end <= figures.size) { return 0 }
  room_for(figures, end - 1) + figures[end - 1].space + figures[end - 1].height
}

// Just enough room has been set aside for the figures that were added, none of which is split.
spec fn has_grown(foot: Foot, earlier: Foot, figures: [Figure]) -> Bool {
  earlier.end <= foot.end <= foot.reached
    and earlier.reached <= foot.reached <= figures.size
    and foot.top <= earlier.top
    and foot.top + room_for(figures, foot.end) == earlier.top + room_for(figures, earlier.end)
    and every at in earlier.end..foot.end { figures[at].extra_pages == 0 }
}

// The figures from `first` up to `end` begin `first_page`, and their space ends at `top` on `page`.
spec fn are_at_top(
  placed: [Position],
  figures: [Figure],
  first: Int,
  end: Int,
  first_page: Int,
  page: Int,
  top: Int,
  page_height: Int,
) -> Bool {
  if not (0 <= first <= end <= placed.size <= figures.size) { return false }
  if first == end { return page == first_page and top == 0 }

  placed[first].page == first_page
    and top == placed[end - 1].top + figures[end - 1].height + figures[end - 1].space
    and every at in first..end {
      not placed[at].is_at_foot
        and placed[at].page + figures[at].extra_pages == page
        and placed[at].top + figures[at].height <= min(top, page_height)
        and (if at == first { placed[at].top == 0 } else { figures[at].extra_pages == 0 })
        and every above in first..at { placed[above].top + figures[above].height <= placed[at].top }
    }
}

// The rows from `first` on follow each other down a page, from `top`, and stop above `floor`.
spec fn are_text(
  placed: [Position],
  rows: [Row],
  first: Int,
  page: Int,
  top: Int,
  floor: Int,
  page_height: Int,
) -> Bool {
  0 <= first <= placed.size <= rows.size and every at in first..placed.size {
    placed[at].page == page
      and not placed[at].is_at_foot
      and top <= placed[at].top
      and placed[at].top + rows[at].height <= floor
      and placed[at].top + rows[at].needed_height() <= page_height
      and placed[at].top
        == (if at == first {
          top
        } else {
          placed[at - 1].top + rows[at - 1].height + rows[at].space_before
        })
      and every above in first..at { placed[above].top + rows[above].height <= placed[at].top }
  }
}

// The figures from `first` on are stacked on a page, between `top` and `bottom`.
spec fn are_at_foot(
  placed: [Position],
  figures: [Figure],
  first: Int,
  page: Int,
  top: Int,
  bottom: Int,
) -> Bool {
  0 <= first <= placed.size <= figures.size and every at in first..placed.size {
    placed[at].page == page
      and placed[at].is_at_foot
      and top <= placed[at].top
      and placed[at].top + figures[at].height <= bottom
      and every above in first..at { placed[above].top + figures[above].height <= placed[at].top }
  }
}

// What `group_fits` finds, on a page with nothing at its foot.
spec fn begins_with_room(rows: [Row], first: Int, top: Int, page_height: Int) -> Bool {
  0 <= first < rows.size
    and top + rows[first].needed_height() <= page_height
    and kept_rows_fit(rows[first + 1..], page_height - top - rows[first].height, top)
}

// A page whose text began with the row at `first` may end here.
spec fn ends_well(
  placed: [Position],
  rows: [Row],
  first: Int,
  has_no_figure: Bool,
  page_height: Int,
) -> Bool {
  next = placed.size
  if not (0 <= first < next < rows.size) or rows[next].break_before is not :avoided { return true }

  foot = placed[next - 1].top
    + rows[next - 1].height
    + rows[next].space_before
    + rows[next].needed_height()
  if not rows[next].begins_whole_block() {
    return foot > page_height and has_no_figure and are_together(rows, placed, first, next - 1)
  }

  any group in 0..next {
    are_together(rows, placed, group, next - 1) and foot - placed[group].top > page_height
  }
}

// `after` has one more page, besides any that a split figure fills. Its new figures up to
// `end_of_top` are at the top, and its text is between `top` and `floor`.
spec fn adds_a_page(
  before: Placing,
  after: Placing,
  rows: [Row],
  figures: [Figure],
  page_height: Int,
  end_of_top: Int,
  top: Int,
  floor: Int,
) -> Bool {
  page = after.end_page - 1
  has_text = after.rows.size > before.rows.size

  extends(after.rows, before.rows)
    and extends(after.figures, before.figures)
    and page >= before.end_page
    and are_at_top(
      after.figures, figures, before.figures.size, end_of_top, before.end_page, page, top,
      page_height,
    )
    and are_text(after.rows, rows, before.rows.size, page, top, floor, page_height)
    and are_at_foot(after.figures, figures, end_of_top, page, floor, page_height)
    and (every at in end_of_top..after.figures.size { figures[at].extra_pages == 0 })
    and (if has_text {
      top <= floor
    } else {
      before.figures.size < end_of_top == after.figures.size
    })
}

proof fn a_page_keeps_it_sound(
  before: Placing,
  after: Placing,
  rows: [Row],
  figures: [Figure],
  first_page: Int,
  page_height: Int,
  end_of_top: Int,
  top: Int,
  floor: Int,
) {
  require is_sound(before, rows, figures, first_page, page_height)
  require adds_a_page(before, after, rows, figures, page_height, end_of_top, top, floor)
  require every at in 0..end_of_top { figures[at].rows_before <= before.rows.size }
  require ends_well(
    after.rows,
    rows,
    before.rows.size,
    after.figures.size == before.figures.size,
    page_height,
  )

  claim is_sound(after, rows, figures, first_page, page_height)

  prove places_rows(after, rows, first_page, page_height)
  prove places_figures(after, figures, first_page, page_height)
  prove wastes_no_space(after, rows, figures)
}
