// Puts a chapter's lines on pages of its own, following each block's rules about breaks.

import ./book { Block, Options }
import ./galley { Line }
import ./manuscript { Passage }
import ./paging { Figure, Position, Row }
import ./setting { Setting }

// `positions` has a list for each block, with the position of each of its lines. `end_page` is the
// page after the chapter's last.
pub data Chapter { positions: List<List<Position>>, end_page: Size }

pub fn Chapter.new(
  passages: [Passage],
  settings: [Setting],
  options: Options,
  first_page: Size,
) -> Chapter {
  claim fits_every_line(result.positions, settings, options.page_height)
  claim keeps_blocks_whole(result.positions, passages, settings, options.page_height)

  rows = rows_of(passages, settings, options)
  figures = figures_of(passages, settings, options.page_height)
  placing = paging.paginate(rows, figures, first_page, options.page_height)

  var positions = List<List<Position>>(), next_row = 0, next_figure = 0
  for block, setting in settings {
    if passages[block].block.floats {
      positions.push(lines_from(placing.figures[next_figure], setting.lines, options.page_height))
      next_figure += 1
    } else {
      positions.push(copy placing.rows[next_row..next_row + setting.lines.size])
      next_row += setting.lines.size
    }
  }

  Chapter { positions, end_page: placing.end_page }
}

fn figures_of(passages: [Passage], settings: [Setting], page_height: Size) -> List<Figure> {
  var figures = List<Figure>(), rows = 0
  for index, setting in settings {
    block = passages[index].block
    if not block.floats {
      rows += setting.lines.size
      continue
    }

    last = setting.lines.size - 1
    offset = offsets_of(setting.lines, page_height)[last]
    figures.push(Figure {
      rows_before: rows,
      space: block.space_before,
      height: offset.top + setting.lines[last].height,
      extra_pages: offset.page,
    })
  }

  figures
}

// Where a figure's lines are if it begins at the top of page 0. It's split where a page is full.
fn offsets_of(lines: [Line], page_height: Size) -> List<Position> {
  var offsets = List<Position>(), page = 0, top = 0
  for line in lines {
    if top + line.height > page_height {
      page += 1
      top = 0
    }

    offsets.push(Position { page, top })
    top += line.height
  }

  offsets
}

// A figure that's split begins at the top of a page, so it's the same shape wherever it starts.
fn lines_from(start: Position, lines: [Line], page_height: Size) -> List<Position> {
  offsets_of(lines, page_height).map(offset => {
    Position { ..start, page: start.page + offset.page, top: start.top + offset.top }
  })
}

// The lines of the text, without those of the figures.
fn rows_of(passages: [Passage], settings: [Setting], options: Options) -> List<Row> {
  claim are_rows_of(result, passages, settings, settings.size)
  claim every block, setting in settings {
    if is_kept_whole(passages, block, setting.lines, options.page_height) {
      is_whole_block_at(result, rows_before(passages, settings, block), setting.lines)
    }
  }

  var rows = List<Row>(), follows_kept_block = false
  for index, setting in settings {
    invariant every done in 0..index {
      if is_kept_whole(passages, done, settings[done].lines, options.page_height) {
        is_whole_block_at(rows, rows_before(passages, settings, done), settings[done].lines)
      }
    }

    invariant rows.size == rows_before(passages, settings, index)
      and are_rows_of(rows, passages, settings, index)

    spec earlier = rows
    block = passages[index].block
    if block.floats { continue }

    for at, line in setting.lines {
      invariant rows.size == earlier.size + at
      invariant every row in 0..earlier.size { rows[row] == earlier[row] }
      invariant every done in 0..at {
        rows[earlier.size + done].height == setting.lines[done].height
      }

      invariant if at > 0 and is_kept_whole(passages, index, setting.lines, options.page_height) {
        rows[earlier.size].whole_height is some(height)
          and height == setting.lines.sum(each => each.height)
          and every done in 1..at {
            rows[earlier.size + done]
              == Row { height: setting.lines[done].height, break_before: :avoided }
          }
      }

      if at == 0 {
        rows.push(Row {
          height: line.height,
          space_before: block.space_before,
          break_before: if follows_kept_block { :avoided } else { :allowed },
          whole_height: whole_height(block, setting.lines, options.page_height),
        })

        continue
      }

      strands_lines = min(at, setting.lines.size - at) < options.fewest_lines_at_break
      is_kept = block.keep_together or strands_lines
      rows.push(Row {
        height: line.height,
        break_before: if is_kept { :avoided } else { :allowed },
      })
    }

    follows_kept_block = block.keep_with_next
  }

  rows
}

// The height of a block that's kept together and would fit on an empty page.
fn whole_height(block: Block, lines: [Line], page_height: Size) -> Size? {
  if not block.keep_together { return none }

  height = lines.sum(line => i128(line.height))
  if height <= page_height { Size(height) } else { none }
}

spec fn has_every_line(positions: [List<Position>], settings: [Setting]) -> Bool {
  positions.size == settings.size
    and every block in 0..settings.size { positions[block].size == settings[block].lines.size > 0 }
}

// Each line is inside its page, below the one before it in its block, and clear of other blocks'.
pub spec fn fits_every_line(
  positions: [List<Position>],
  settings: [Setting],
  page_height: Int,
) -> Bool {
  has_every_line(positions, settings) and every block in 0..settings.size {
    is_stacked(positions[block], settings[block].lines, page_height) and every earlier in 0..block {
      if positions[earlier][0].is_at_foot and not positions[block][0].is_at_foot {
        is_above(positions[block], settings[block].lines, positions[earlier])
      } else {
        is_above(positions[earlier], settings[earlier].lines, positions[block])
      }
    }
  }
}

pub spec fn is_stacked(positions: [Position], lines: [Line], page_height: Int) -> Bool {
  positions.size == lines.size and every at, position in positions {
    position.top + lines[at].height <= page_height and every above in 0..at {
      paging.is_clear_of(position, positions[above], lines[above].height)
    }
  }
}

// On any page that they share, these lines are above the others.
pub spec fn is_above(positions: [Position], lines: [Line], others: [Position]) -> Bool {
  positions.size == lines.size and every at, position in positions {
    every other in others {
      other.page != position.page or position.top + lines[at].height <= other.top
    }
  }
}

// A block that's kept together, and would fit on an empty page, is never split.
pub spec fn keeps_blocks_whole(
  positions: [List<Position>],
  passages: [Passage],
  settings: [Setting],
  page_height: Int,
) -> Bool {
  has_every_line(positions, settings) and every block, setting in settings {
    if is_kept_whole(passages, block, setting.lines, page_height) {
      every position in positions[block] { position.page == positions[block][0].page }
    }
  }
}

pub spec fn is_kept_whole(
  passages: [Passage],
  block: Int,
  lines: [Line],
  page_height: Int,
) -> Bool {
  0 <= block < passages.size
    and passages[block].block.keep_together
    and not passages[block].block.floats
    and lines.sum(line => line.height) <= page_height
}

spec fn floats(passages: [Passage], block: Int) -> Bool {
  0 <= block < passages.size and passages[block].block.floats
}

spec fn rows_before(passages: [Passage], settings: [Setting], block: Int) -> Int {
  claim result >= 0

  if not (0 < block <= settings.size) { return 0 }

  own = if floats(passages, block - 1) { 0 } else { settings[block - 1].lines.size }
  rows_before(passages, settings, block - 1) + own
}

// Each line of text in the first few blocks has a row of its own height.
spec fn are_rows_of(rows: [Row], passages: [Passage], settings: [Setting], blocks: Int) -> Bool {
  blocks <= settings.size
    and rows.size == rows_before(passages, settings, blocks)
    and every block in 0..blocks {
      floats(passages, block) or every at in 0..settings[block].lines.size {
        row = rows_before(passages, settings, block) + at
        row < rows.size and rows[row].height == settings[block].lines[at].height
      }
    }
}

// The rows from `first` on are these lines, marked as a whole block.
spec fn is_whole_block_at(rows: [Row], first: Int, lines: [Line]) -> Bool {
  0 <= first < first + lines.size <= rows.size
    and rows[first].height == lines[0].height
    and rows[first].whole_height is some(height)
    and height == lines.sum(line => line.height)
    and every at in 1..lines.size {
      rows[first + at] == Row { height: lines[at].height, break_before: :avoided }
    }
}
