// Puts a whole manuscript's lines on pages, following each block's rules about breaks.

import ./book { Block, Options }
import ./galley { Extent, Line }
import ./manuscript { Link, Manuscript, Mark }
import ./paging { Break, Position, Row }
import ./setting { Setting }
import ./wording { Sightline }

// `positions` has a list for each block, with the position of each of its lines.
pub data Pagination {
  positions: List<List<Position>>,
  front_pages: Size,
  page_count: Size,
  page_height: Size,
}

pub fn Pagination.new(manuscript: Manuscript, settings: [Setting], options: Options) -> Pagination {
  claim result.page_height == options.page_height
  claim fits_every_line(result.positions, settings, options.page_height)
  claim opens_body_at(result, manuscript.first_of_body)

  // A block that's kept together, and would fit on an empty page, is never split.
  claim every block, setting in settings {
    if is_kept_whole(manuscript, block, setting.lines, options.page_height) {
      every position in result.positions[block] { position.page == result.positions[block][0].page }
    }
  }

  rows = rows_of(manuscript, settings, options)
  all = paging.paginate(rows, options.page_height)
  prove every row in 1..all.size {
    paging.is_clear_of(all[row], all[row - 1], rows[row - 1].height)
  }

  prove every block, setting in settings {
    if is_kept_whole(manuscript, block, setting.lines, options.page_height) {
      first = lines_before(settings, block)
      every at in 0..setting.lines.size { all[first + at].page == all[first].page }
    }
  } by {
    if is_kept_whole(manuscript, block, setting.lines, options.page_height) {
      a_whole_block_stays_on_its_page(
        rows,
        all,
        options.page_height,
        lines_before(settings, block),
        setting.lines,
        setting.lines.size - 1,
      )
    }
  }

  var positions = List<List<Position>>(), first_row = 0
  for block, setting in settings {
    invariant positions.size == block and first_row == lines_before(settings, block)
    invariant every done in 0..block { positions[done].size == settings[done].lines.size }
    invariant every done in 0..block {
      every at in 0..positions[done].size {
        all.get(lines_before(settings, done) + at) == positions[done][at]
      }
    }

    positions.push(copy all[first_row..first_row + setting.lines.size])
    first_row += setting.lines.size
  }

  // The body's first row divides the rows, and so the pages, of the front matter from its own.
  spec opening_row = lines_before(settings, manuscript.first_of_body)
  prove if manuscript.first_of_body < settings.size {
    every block in 0..settings.size {
      every at in 0..settings[block].lines.size {
        (lines_before(settings, block) + at < opening_row) == (block < manuscript.first_of_body)
      }
    }
  }

  page_count = if all.last() is some(last) { last.page + 1 } else { 0 }
  front_pages = if positions.get(manuscript.first_of_body) is some(opening) {
    opening[0].page
  } else {
    page_count
  }

  Pagination { positions, front_pages, page_count, page_height: options.page_height }
}

fn rows_of(manuscript: Manuscript, settings: [Setting], options: Options) -> List<Row> {
  claim are_rows_of(result, settings, settings.size)
  claim if manuscript.first_of_body < settings.size {
    result.get(lines_before(settings, manuscript.first_of_body))?.break_before == :right_page
  }

  claim every block, setting in settings {
    if is_kept_whole(manuscript, block, setting.lines, options.page_height) {
      is_whole_block_at(result, lines_before(settings, block), setting.lines)
    }
  }

  var rows = List<Row>()
  for index, setting in settings {
    invariant every done in 0..index {
      if is_kept_whole(manuscript, done, settings[done].lines, options.page_height) {
        is_whole_block_at(rows, lines_before(settings, done), settings[done].lines)
      }
    }

    invariant rows.size == lines_before(settings, index) and are_rows_of(rows, settings, index)
    invariant if manuscript.first_of_body < index {
      rows.get(lines_before(settings, manuscript.first_of_body))?.break_before == :right_page
    }

    spec earlier = rows
    block = manuscript.passages[index].block
    for at, line in setting.lines {
      invariant rows.size == earlier.size + at
      invariant every row in 0..earlier.size { rows[row] == earlier[row] }
      invariant every done in 0..at {
        rows[earlier.size + done].height == setting.lines[done].height
      }

      invariant if at > 0 and index == manuscript.first_of_body {
        rows[earlier.size].break_before == :right_page
      }

      invariant if at > 0 and is_kept_whole(manuscript, index, setting.lines, options.page_height) {
        rows[earlier.size].whole_height is some(height)
          and height == setting.lines.sum(each => each.height)
          and every done in 1..at {
            rows[earlier.size + done]
              == Row { height: setting.lines[done].height, break_before: :avoided }
          }
      }

      if at == 0 {
        rows.push(Row {
          height: line.height,
          space_before: block.space_before,
          break_before: break_before_block(manuscript, index),
          whole_height: whole_height(block, setting.lines, options.page_height),
        })

        continue
      }

      strands_lines = min(at, setting.lines.size - at) < options.fewest_lines_at_break
      is_kept = block.keep_together or strands_lines
      rows.push(Row {
        height: line.height,
        break_before: if is_kept { :avoided } else { :allowed },
      })
    }
  }

  rows
}

// The height of a block that's kept together and would fit on an empty page.
fn whole_height(block: Block, lines: [Line], page_height: Size) -> Size? {
  if not block.keep_together { return none }

  height = lines.sum(line => i128(line.height))
  if height <= page_height { Size(height) } else { none }
}

fn break_before_block(manuscript: Manuscript, index: Size) -> Break {
  if index == manuscript.first_of_body { return :right_page }

  is_kept = index > 0 and manuscript.passages[index - 1].block.keep_with_next

  match manuscript.passages[index].block.start {
    :anywhere => if is_kept { :avoided } else { :allowed }
    :new_page => :new_page
    :right_page => :right_page
  }
}

// The page on which a piece begins.
pub fn Pagination.page_of(self, mark: Mark, settings: [Setting]) -> Size {
  claim result == first_page_of(self, mark, settings)

  @positions[mark.block][settings[mark.block].extents[mark.piece].first].page
}

pub fn Pagination.sightline(self, link: Link, settings: [Setting]) -> Sightline {
  claim result == sightline_of(self, link, settings)

  last_line = settings[link.at.block].extents[link.at.piece].last

  Sightline {
    first_page: @page_of(link.at, settings),
    last_page: @positions[link.at.block][last_line].page,
    target_page: @page_of(link.target, settings),
  }
}

// The text that these pages call for.
pub fn Pagination.text_for(self, link: Link, settings: [Setting]) -> Text {
  link.reference.text_for(@sightline(link, settings), @front_pages)
}

pub spec fn sightline_of(pagination: Pagination, link: Link, settings: [Setting]) -> Sightline {
  Sightline {
    first_page: first_page_of(pagination, link.at, settings),
    last_page: last_page_of(pagination, link.at, settings),
    target_page: first_page_of(pagination, link.target, settings),
  }
}

pub spec fn first_page_of(pagination: Pagination, mark: Mark, settings: [Setting]) -> Size {
  page_of_line(pagination, mark.block, extent_at(settings, mark).first)
}

pub spec fn last_page_of(pagination: Pagination, mark: Mark, settings: [Setting]) -> Size {
  page_of_line(pagination, mark.block, extent_at(settings, mark).last)
}

spec fn page_of_line(pagination: Pagination, block: Int, line: Int) -> Size {
  pagination.positions.get(block)?.get(line)?.page else 0
}

spec fn extent_at(settings: [Setting], mark: Mark) -> Extent {
  settings.get(mark.block)?.extents.get(mark.piece) else Extent { first: 0, last: 0 }
}

spec fn has_every_line(positions: [List<Position>], settings: [Setting]) -> Bool {
  positions.size == settings.size
    and every block in 0..settings.size { positions[block].size == settings[block].lines.size > 0 }
}

// Each line is inside its page, and clear of the one before it.
pub spec fn fits_every_line(
  positions: [List<Position>],
  settings: [Setting],
  page_height: Int,
) -> Bool {
  has_every_line(positions, settings) and every block in 0..settings.size {
    every at in 0..positions[block].size {
      positions[block][at].top + settings[block].lines[at].height <= page_height
        and if at > 0 {
          paging.is_clear_of(
            positions[block][at],
            positions[block][at - 1],
            settings[block].lines[at - 1].height,
          )
        } else if block > 0 {
          last = positions[block - 1].size - 1
          paging.is_clear_of(
            positions[block][at],
            positions[block - 1][last],
            settings[block - 1].lines[last].height,
          )
        } else {
          true
        }
    }
  }
}

// The front matter's pages have just the blocks before this one, which begins the next page, and
// that's a right-hand one.
pub spec fn opens_body_at(pagination: Pagination, first_of_body: Int) -> Bool {
  every block, positions in pagination.positions {
    every at, position in positions {
      (position.page < pagination.front_pages) == (block < first_of_body)
        and if block == first_of_body and at == 0 {
          position.page == pagination.front_pages and position.page % 2 == 0
        }
    }
  }
}

spec fn is_kept_whole(manuscript: Manuscript, block: Int, lines: [Line], page_height: Int) -> Bool {
  0 <= block < manuscript.passages.size
    and manuscript.passages[block].block.keep_together
    and lines.sum(line => line.height) <= page_height
}

spec fn lines_before(settings: [Setting], block: Int) -> Int {
  claim result >= 0

  if 0 < block <= settings.size {
    lines_before(settings, block - 1) + settings[block - 1].lines.size
  } else {
    0
  }
}

// Each line of the first few blocks has a row of its own height.
spec fn are_rows_of(rows: [Row], settings: [Setting], blocks: Int) -> Bool {
  blocks <= settings.size
    and rows.size == lines_before(settings, blocks)
    and every block in 0..blocks {
      every at in 0..settings[block].lines.size {
        row = lines_before(settings, block) + at
        row < rows.size and rows[row].height == settings[block].lines[at].height
      }
    }
}

// The rows from `first` on are these lines, marked as a whole block.
spec fn is_whole_block_at(rows: [Row], first: Int, lines: [Line]) -> Bool {
  0 <= first < first + lines.size <= rows.size
    and rows[first].height == lines[0].height
    and rows[first].whole_height is some(height)
    and height == lines.sum(line => line.height)
    and every at in 1..lines.size {
      rows[first + at] == Row { height: lines[at].height, break_before: :avoided }
    }
}

// There's room for all of the block where it begins, so each of its lines follows the one before.
proof fn a_whole_block_stays_on_its_page(
  rows: [Row],
  all: [Position],
  page_height: Int,
  first: Int,
  lines: [Line],
  last: Int,
) {
  require is_whole_block_at(rows, first, lines), 0 <= last < lines.size
  require paging.is_paged(rows, all, page_height),
    paging.leave_room_for_whole_blocks(rows, all, page_height)
  require every at in 1..rows.size { paging.is_kept_if_possible(rows, all, at, page_height) }

  claim every at in 0..=last { all[first + at].page == all[first].page }
  claim all[first + last].top + lines[last..].sum(line => line.height) <= page_height

  if last > 0 {
    a_whole_block_stays_on_its_page(rows, all, page_height, first, lines, last - 1)
  }
}
