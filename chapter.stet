// Puts a chapter's lines on pages of its own, following each block's rules about breaks.

part proofs/chapter

import ./book { Block, Options }
import ./breaks { height_from, is_whole_block_at, tail_of }
import ./galley { Line }
import ./manuscript { Passage }
import ./paging { Figure, Placing, Position, Row }
import ./setting { Setting }

// `positions` has a list for each block, with the position of each of its lines. `end_page` is the
// page after the chapter's last.
pub data Chapter { positions: List<List<Position>>, end_page: Size }

pub fn Chapter.new(
  passages: [Passage],
  settings: [Setting],
  options: Options,
  first_page: Size,
) -> Chapter {
  proved require settings.size > 0

  claim fits_every_line(result.positions, settings, options.page_height)
  claim keeps_the_order(result.positions, passages)
  claim fills(result.positions, first_page, result.end_page)
  claim keeps_blocks_whole(result.positions, passages, settings, options.page_height)
  claim every block, setting in settings {
    if floats(passages, block) {
      turns_only_where_full(result.positions[block], setting, options)
    }
  }

  rows = rows_of(passages, settings, options)
  (figures, offsets) = figures_of(passages, settings, options)
  placing = paging.paginate(rows, figures, first_page, options.page_height)

  var positions = List<List<Position>>(), next_row = 0, next_figure = 0
  for block, setting in settings {
    invariant next_row == rows_before(passages, settings, block)
    invariant next_figure == figures_before(passages, block)
    invariant positions.size == block and every done in 0..block {
      if floats(passages, done) {
        turns_only_where_full(positions[done], settings[done], options)
      }
    }

    if passages[block].block.floats {
      positions.push(lines_from(placing.figures[next_figure], offsets[next_figure]))
      next_figure += 1
    } else {
      positions.push(copy placing.rows[next_row..next_row + setting.lines.size])
      next_row += setting.lines.size
    }
  }

  proof blocks_are_placed_as_their_rows(
    positions, placing, rows, figures, offsets, passages, settings, first_page, options.page_height,
  )

  Chapter { positions, end_page: placing.end_page }
}

// Paging only needs to know how much room each figure takes. So the offsets of its lines, which are
// where they'd be if it began at the top of page 0, come in a second list.
fn figures_of(
  passages: [Passage],
  settings: [Setting],
  options: Options,
) -> (List<Figure>, List<List<Position>>) {
  claim are_figures_of(result.0, result.1, passages, settings, settings.size, options.page_height)
  claim every block, setting in settings {
    if floats(passages, block) {
      turns_only_where_full(result.1[figures_before(passages, block)], setting, options)
    }
  }

  var figures = List<Figure>(), all_offsets = List<List<Position>>(), rows = 0
  for index, setting in settings {
    invariant rows == rows_before(passages, settings, index)

    block = passages[index].block
    if not block.floats {
      rows += setting.lines.size
      continue
    }

    last = setting.lines.size - 1
    offsets = offsets_of(block, setting, options)
    figures.push(Figure {
      rows_before: rows,
      space: block.space_before,
      height: offsets[last].top + setting.lines[last].height,
      extra_pages: offsets[last].page,
    })

    all_offsets.push(offsets)
  }

  (figures, all_offsets)
}

// A figure is split where a page is full, or has no room for its tail.
fn offsets_of(block: Block, setting: Setting, options: Options) -> List<Position> {
  require every line in setting.lines { line.height <= options.page_height }

  claim are_offsets_of(result, setting.lines, options.page_height)
  claim turns_only_where_full(result, setting, options)

  (lines, page_height) = (setting.lines, options.page_height)
  tail = tail_of(block, setting, options)

  var offsets = List<Position>(), page = 0, top = 0
  for at, line in lines {
    invariant is_stacked(offsets, lines[..at], page_height)
    invariant if lines.sum(each => each.height) <= page_height {
      page == 0 and top == lines[..at].sum(each => each.height)
    }

    invariant if at == 0 {
      page == 0 and top == 0
    } else {
      offsets[0].page == 0
        and offsets[0].top == 0
        and offsets[at - 1].page == page
        and top == offsets[at - 1].top + lines[at - 1].height
    }

    needed = height_from(tail, at) else line.height
    if top + needed > page_height {
      page += 1
      top = 0
    }

    offsets.push(Position { page, top })
    top += line.height
  }

  offsets
}

// A figure that's split begins at the top of a page, so it's the same shape wherever it starts.
fn lines_from(start: Position, offsets: [Position]) -> List<Position> {
  claim every figure: Figure, lines: [Line], page_height: Int {
    if has_shape(figure, offsets, lines, page_height) and has_room_at(figure, start, page_height) {
      is_laid_out_as(result, lines, figure, start, page_height)
    }
  }

  claim every setting: Setting, options: Options {
    if turns_only_where_full(offsets, setting, options)
        and (start.top == 0 or every offset in offsets { offset.page == 0 }) {
      turns_only_where_full(result, setting, options)
    }
  }

  positions = offsets.map(offset => {
    Position { ..start, page: start.page + offset.page, top: start.top + offset.top }
  })

  prove every page: Int {
    if has_offset_on(offsets, page - start.page) {
      any position in positions { position.page == page }
    }
  }

  positions
}

// The lines of the text, without those of the figures.
fn rows_of(passages: [Passage], settings: [Setting], options: Options) -> List<Row> {
  claim are_rows_of(result, passages, settings, settings.size)
  claim every block, setting in settings {
    if is_kept_whole(passages, block, setting.lines, options.page_height) {
      is_whole_block_at(result, rows_before(passages, settings, block), setting.lines)
    }
  }

  var rows = List<Row>(), follows_kept_block = false
  for index, setting in settings {
    // There's a row for each line of the text so far.
    invariant rows.size == rows_before(passages, settings, index)
      and are_rows_of(rows, passages, settings, index)

    block = passages[index].block
    if block.floats { continue }

    breaks.add_rows(edit rows, block, setting, follows_kept_block, options)
    follows_kept_block = block.keep_with_next
  }

  rows
}

pub spec fn has_every_line(positions: [List<Position>], settings: [Setting]) -> Bool {
  positions.size == settings.size
    and every block in 0..settings.size { positions[block].size == settings[block].lines.size > 0 }
}

// Each line is inside its page, below the one before it in its block, and clear of other blocks'.
pub spec fn fits_every_line(
  positions: [List<Position>],
  settings: [Setting],
  page_height: Int,
) -> Bool {
  has_every_line(positions, settings) and every block in 0..settings.size {
    is_stacked(positions[block], settings[block].lines, page_height) and every earlier in 0..block {
      if positions[earlier][0].is_at_foot and not positions[block][0].is_at_foot {
        is_above(positions[block], settings[block].lines, positions[earlier])
      } else {
        is_above(positions[earlier], settings[earlier].lines, positions[block])
      }
    }
  }
}

pub spec fn is_stacked(positions: [Position], lines: [Line], page_height: Int) -> Bool {
  positions.size == lines.size and every at, position in positions {
    position.top + lines[at].height <= page_height and every above in 0..at {
      paging.is_clear_of(position, positions[above], lines[above].height)
    }
  }
}

// On any page that they share, these lines are above the others.
pub spec fn is_above(positions: [Position], lines: [Line], others: [Position]) -> Bool {
  positions.size == lines.size and every at, position in positions {
    every other in others {
      other.page != position.page or position.top + lines[at].height <= other.top
    }
  }
}

// A block is printed after each one before it, except that text may pass a figure.
pub spec fn keeps_the_order(positions: [List<Position>], passages: [Passage]) -> Bool {
  every block, own in positions {
    every earlier in 0..block {
      (floats(passages, earlier) and not floats(passages, block))
        or comes_after(own, positions[earlier])
    }
  }
}

// A figure at the foot of a page is after everything else there.
pub spec fn comes_after(positions: [Position], earlier: [Position]) -> Bool {
  positions.size > 0 and earlier.size > 0 and every position in positions {
    every other in earlier {
      other.page < position.page
        or (other.page == position.page and (positions[0].is_at_foot or not earlier[0].is_at_foot))
    }
  }
}

// The first block begins the first of these pages. None is blank, and no line is outside them.
pub spec fn fills(positions: [List<Position>], first_page: Int, end_page: Int) -> Bool {
  positions.first()?.first()?.page == first_page
    and (every own in positions {
      every position in own { first_page <= position.page < end_page }
    })
    and every page in first_page..end_page { has_line_on(positions, page) }
}

pub spec fn has_line_on(positions: [List<Position>], page: Int) -> Bool {
  any own in positions {
    any position in own { position.page == page }
  }
}

// A figure or a block that's kept together is never split, if it would fit on an empty page.
pub spec fn keeps_blocks_whole(
  positions: [List<Position>],
  passages: [Passage],
  settings: [Setting],
  page_height: Int,
) -> Bool {
  has_every_line(positions, settings) and every block, setting in settings {
    stays_whole = floats(passages, block) or passages.get(block)?.block.keep_together == true
    if stays_whole and setting.lines.sum(line => line.height) <= page_height {
      every position in positions[block] { position.page == positions[block][0].page }
    }
  }
}

// Each of a figure's lines comes straight after the one before it, or else begins the next page
// because there's no room for it on that one.
pub spec fn turns_only_where_full(
  positions: [Position],
  setting: Setting,
  options: Options,
) -> Bool {
  positions.size == setting.lines.size and every at in 1..positions.size {
    (above, position) = (positions[at - 1], positions[at])
    foot = above.top + setting.lines[at - 1].height
    if position.page == above.page {
      position.top == foot
    } else {
      position.page == above.page + 1
        and position.top == 0
        and has_no_room(setting, at, foot, options)
    }
  }
}

// A page that's filled down to `foot` has no room for a line that would run off it. The only
// exception is for a block's last lines, which all go on the next page if they'd fit there and not
// here. Those are `fewest_lines_at_break` of them, or a line of empty room and the one before it.
spec fn has_no_room(setting: Setting, at: Int, foot: Int, options: Options) -> Bool {
  if not (0 <= at < setting.lines.size) { return false }

  rest = setting.lines[at..]
  height = rest.sum(line => line.height)
  are_last_lines =
    rest.size == options.fewest_lines_at_break or (rest.size == 2 and setting.ends_in_empty_room())

  foot + rest[0].height > options.page_height
    or (are_last_lines and height <= options.page_height < foot + height)
}

pub spec fn floats(passages: [Passage], block: Int) -> Bool {
  0 <= block < passages.size and passages[block].block.floats
}
