// Why printing a block at a time gives pages that can be read from top to bottom.

part of printing

// The pages have just the blocks that are listed before this one, each of them in full.
spec fn have_blocks_before(
  pages: [Page],
  settings: [Setting],
  pagination: Pagination,
  next: Int,
  at_foot: Bool,
) -> Bool {
  are_labeled(pages, pagination.front_pages, pagination.one_sided)
    and are_legible(pages, pagination.page_height)
    and list_the_foot_last(pages, pagination)
    and pagination.positions.size == settings.size
    and (every index, page in pages {
      every line in page.lines {
        line.block < settings.size
          and is_listed_before(line.block, next, at_foot, pagination)
          and is_where_given(
            line,
            index,
            settings[line.block].lines,
            pagination.positions[line.block],
            settings[line.block].lines.size,
          )
      }
    })
    and every block, setting in settings {
      if is_listed_before(block, next, at_foot, pagination) {
        has_lines(pages, block, setting, pagination.positions[block], setting.lines.size)
      }
    }
}

// Each line is past the foot of those before it.
spec fn run_down(positions: [Position], lines: [Line]) -> Bool {
  positions.size == lines.size and every at, position in positions {
    every above in 0..at {
      paging.is_clear_of(position, positions[above], lines[above].height)
    }
  }
}

// The line is where one of its block's first few lines was put.
spec fn is_where_given(
  line: PlacedLine,
  page: Int,
  lines: [Line],
  positions: [Position],
  count: Int,
) -> Bool {
  count <= min(lines.size, positions.size) and any at in 0..count {
    positions[at].page == page and positions[at].top == line.top and lines[at].height == line.height
  }
}

// The block's lines on the pages are its first few, each on the page that it was given.
spec fn has_lines(
  pages: [Page],
  block: Int,
  setting: Setting,
  positions: [Position],
  count: Int,
) -> Bool {
  printed = lines_of(pages, block)
  printed.size == count <= min(setting.lines.size, positions.size) and every at, line in printed {
    line.block == block
      and line.start == galley.start_of_line(setting.lines, at)
      and line.end == setting.lines[at].end
      and line.height == setting.lines[at].height
      and galley.spells(setting.galley.text.bytes, line.start, line.end, line.text.bytes)
      and positions[at].page < pages.size
      and pages[positions[at].page].lines.has(line)
  }
}

// The block's first few lines have been added below what was on the pages.
spec fn adds_lines(
  before: [Page],
  after: [Page],
  block: Int,
  setting: Setting,
  positions: [Position],
  count: Int,
) -> Bool {
  after.size == before.size
    and has_lines(after, block, setting, positions, count)
    and (every other: Int {
      other == block or lines_of(after, other) == lines_of(before, other)
    })
    and every index, page in after {
      earlier = before[index].lines
      page.label == before[index].label
        and page.side == before[index].side
        and earlier.size <= page.lines.size
        and (every at in 0..earlier.size { page.lines[at] == earlier[at] })
        and every at in earlier.size..page.lines.size {
          line = page.lines[at]
          line.block == block
            and is_where_given(line, index, setting.lines, positions, count)
            and every above in earlier.size..at {
              page.lines[above].top + page.lines[above].height <= line.top
            }
        }
    }
}

proof fn a_line_comes_last_in_its_block(
  before: [Page],
  after: [Page],
  page: Int,
  line: PlacedLine,
) {
  require 0 <= page < before.size and after.size == before.size
  require after[page].lines == before[page].lines + [line]
  require every index in 0..before.size { index == page or after[index] == before[index] }
  require every index in page + 1..before.size {
    every other in before[index].lines { other.block != line.block }
  }

  claim lines_of(after, line.block) == lines_of(before, line.block) + [line]
  claim every other: Int {
    other == line.block or lines_of(after, other) == lines_of(before, other)
  }

  last = before.size - 1
  if page == last {
    prove after[..last] == before[..last]
  } else {
    a_line_comes_last_in_its_block(before[..last], after[..last], page, line)
  }
}

proof fn a_block_goes_below_those_before(
  before: [Page],
  after: [Page],
  settings: [Setting],
  pagination: Pagination,
  block: Int,
) {
  spec at_foot = is_at_foot(pagination, block)

  require 0 <= block < settings.size
  require fits_every_line(pagination.positions, settings, pagination.page_height)
  require have_blocks_before(before, settings, pagination, block, at_foot)
  require adds_lines(
    before,
    after,
    block,
    settings[block],
    pagination.positions[block],
    settings[block].lines.size,
  )

  claim have_blocks_before(after, settings, pagination, block + 1, at_foot)

  prove every other, setting in settings {
    if is_listed_before(other, block, at_foot, pagination) {
      chapter.is_above(pagination.positions[other], setting.lines, pagination.positions[block])
    }
  }

  prove are_legible(after, pagination.page_height)
  prove list_the_foot_last(after, pagination)
}
