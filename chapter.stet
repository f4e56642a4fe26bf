// Puts a chapter's lines on pages of its own, following each block's rules about breaks.

import ./book { Block, Options }
import ./galley { Line }
import ./manuscript { Passage }
import ./paging { Position, Row }
import ./setting { Setting }

// `positions` has a list for each block, with the position of each of its lines. `end_page` is the
// page after the chapter's last.
pub data Chapter { positions: List<List<Position>>, end_page: Size }

pub fn Chapter.new(
  passages: [Passage],
  settings: [Setting],
  options: Options,
  first_page: Size,
) -> Chapter {
  claim fits_every_line(result.positions, settings, options.page_height)
  claim keeps_blocks_whole(result.positions, passages, settings, options.page_height)

  rows = rows_of(passages, settings, options)
  placing = paging.paginate(rows, [], first_page, options.page_height)
  all = placing.rows
  prove every row in 1..all.size {
    paging.is_clear_of(all[row], all[row - 1], rows[row - 1].height)
  }

  prove every block, setting in settings {
    if is_kept_whole(passages, block, setting.lines, options.page_height) {
      first = lines_before(settings, block)
      every at in 0..setting.lines.size { all[first + at].page == all[first].page }
    }
  } by {
    if is_kept_whole(passages, block, setting.lines, options.page_height) {
      a_whole_block_stays_on_its_page(
        rows,
        all,
        options.page_height,
        lines_before(settings, block),
        setting.lines,
        setting.lines.size - 1,
      )
    }
  }

  var positions = List<List<Position>>(), first_row = 0
  for block, setting in settings {
    invariant positions.size == block and first_row == lines_before(settings, block)
    invariant every done in 0..block { positions[done].size == settings[done].lines.size }
    invariant every done in 0..block {
      every at in 0..positions[done].size {
        all.get(lines_before(settings, done) + at) == positions[done][at]
      }
    }

    positions.push(copy all[first_row..first_row + setting.lines.size])
    first_row += setting.lines.size
  }

  Chapter { positions, end_page: placing.end_page }
}

fn rows_of(passages: [Passage], settings: [Setting], options: Options) -> List<Row> {
  claim are_rows_of(result, settings, settings.size)
  claim every block, setting in settings {
    if is_kept_whole(passages, block, setting.lines, options.page_height) {
      is_whole_block_at(result, lines_before(settings, block), setting.lines)
    }
  }

  var rows = List<Row>()
  for index, setting in settings {
    invariant every done in 0..index {
      if is_kept_whole(passages, done, settings[done].lines, options.page_height) {
        is_whole_block_at(rows, lines_before(settings, done), settings[done].lines)
      }
    }

    invariant rows.size == lines_before(settings, index) and are_rows_of(rows, settings, index)

    spec earlier = rows
    block = passages[index].block
    follows_kept_block = index > 0 and passages[index - 1].block.keep_with_next
    for at, line in setting.lines {
      invariant rows.size == earlier.size + at
      invariant every row in 0..earlier.size { rows[row] == earlier[row] }
      invariant every done in 0..at {
        rows[earlier.size + done].height == setting.lines[done].height
      }

      invariant if at > 0 and is_kept_whole(passages, index, setting.lines, options.page_height) {
        rows[earlier.size].whole_height is some(height)
          and height == setting.lines.sum(each => each.height)
          and every done in 1..at {
            rows[earlier.size + done]
              == Row { height: setting.lines[done].height, break_before: :avoided }
          }
      }

      if at == 0 {
        rows.push(Row {
          height: line.height,
          space_before: block.space_before,
          break_before: if follows_kept_block { :avoided } else { :allowed },
          whole_height: whole_height(block, setting.lines, options.page_height),
        })

        continue
      }

      strands_lines = min(at, setting.lines.size - at) < options.fewest_lines_at_break
      is_kept = block.keep_together or strands_lines
      rows.push(Row {
        height: line.height,
        break_before: if is_kept { :avoided } else { :allowed },
      })
    }
  }

  rows
}

// The height of a block that's kept together and would fit on an empty page.
fn whole_height(block: Block, lines: [Line], page_height: Size) -> Size? {
  if not block.keep_together { return none }

  height = lines.sum(line => i128(line.height))
  if height <= page_height { Size(height) } else { none }
}

spec fn has_every_line(positions: [List<Position>], settings: [Setting]) -> Bool {
  positions.size == settings.size
    and every block in 0..settings.size { positions[block].size == settings[block].lines.size > 0 }
}

// Each line is inside its page, and clear of the one before it.
pub spec fn fits_every_line(
  positions: [List<Position>],
  settings: [Setting],
  page_height: Int,
) -> Bool {
  has_every_line(positions, settings) and every block in 0..settings.size {
    every at in 0..positions[block].size {
      positions[block][at].top + settings[block].lines[at].height <= page_height
        and if at > 0 {
          paging.is_clear_of(
            positions[block][at],
            positions[block][at - 1],
            settings[block].lines[at - 1].height,
          )
        } else if block > 0 {
          last = positions[block - 1].size - 1
          paging.is_clear_of(
            positions[block][at],
            positions[block - 1][last],
            settings[block - 1].lines[last].height,
          )
        } else {
          true
        }
    }
  }
}

// A block that's kept together, and would fit on an empty page, is never split.
pub spec fn keeps_blocks_whole(
  positions: [List<Position>],
  passages: [Passage],
  settings: [Setting],
  page_height: Int,
) -> Bool {
  has_every_line(positions, settings) and every block, setting in settings {
    if is_kept_whole(passages, block, setting.lines, page_height) {
      every position in positions[block] { position.page == positions[block][0].page }
    }
  }
}

pub spec fn is_kept_whole(
  passages: [Passage],
  block: Int,
  lines: [Line],
  page_height: Int,
) -> Bool {
  0 <= block < passages.size
    and passages[block].block.keep_together
    and lines.sum(line => line.height) <= page_height
}

spec fn lines_before(settings: [Setting], block: Int) -> Int {
  claim result >= 0

  if 0 < block <= settings.size {
    lines_before(settings, block - 1) + settings[block - 1].lines.size
  } else {
    0
  }
}

// Each line of the first few blocks has a row of its own height.
spec fn are_rows_of(rows: [Row], settings: [Setting], blocks: Int) -> Bool {
  blocks <= settings.size
    and rows.size == lines_before(settings, blocks)
    and every block in 0..blocks {
      every at in 0..settings[block].lines.size {
        row = lines_before(settings, block) + at
        row < rows.size and rows[row].height == settings[block].lines[at].height
      }
    }
}

// The rows from `first` on are these lines, marked as a whole block.
spec fn is_whole_block_at(rows: [Row], first: Int, lines: [Line]) -> Bool {
  0 <= first < first + lines.size <= rows.size
    and rows[first].height == lines[0].height
    and rows[first].whole_height is some(height)
    and height == lines.sum(line => line.height)
    and every at in 1..lines.size {
      rows[first + at] == Row { height: lines[at].height, break_before: :avoided }
    }
}

// There's room for all of the block where it begins, so each of its lines follows the one before.
proof fn a_whole_block_stays_on_its_page(
  rows: [Row],
  all: [Position],
  page_height: Int,
  first: Int,
  lines: [Line],
  last: Int,
) {
  require is_whole_block_at(rows, first, lines), 0 <= last < lines.size
  require paging.is_paged(rows, all, page_height),
    paging.leave_room_for_whole_blocks(rows, all, page_height)
  require every at in 1..rows.size { paging.is_kept_if_possible(rows, all, at, page_height) }

  claim every at in 0..=last { all[first + at].page == all[first].page }
  claim all[first + last].top + lines[last..].sum(line => line.height) <= page_height

  if last > 0 {
    a_whole_block_stays_on_its_page(rows, all, page_height, first, lines, last - 1)
  }
}
