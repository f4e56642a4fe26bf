// Copies the lines of each block onto the pages that they were given.

import ./chapter { fits_every_line }
import ./galley { Galley, Line }
import ./numbering { Side }
import ./pagination { Pagination }
import ./paging { Position }
import ./setting { Setting }

// `text` is the bytes from `start` to `end` of the galley at `block` in `Layout.blocks`.
pub data PlacedLine { block: Size, start: Size, end: Size, text: Text, top: Size, height: Size }

// A blank page has a label and no lines.
pub data Page { label: Text, side: Side, lines: List<PlacedLine> }

pub fn pages_of(settings: [Setting], pagination: Pagination) -> List<Page> {
  proved require fits_every_line(pagination.positions, settings, pagination.page_height)

  spec galleys = settings.map(setting => setting.galley)

  claim are_labeled(result, pagination.front_pages)
  claim are_legible(result, pagination.page_height)
  claim spell_out(result, galleys)
  claim every block, setting in settings { as_measured(lines_of(result, block)) == setting.lines }
  claim every index, page in result {
    every line in page.lines { was_given(line.block, index, pagination) }
  }

  claim every block, setting in settings {
    every at in 0..setting.lines.size { is_placed(result, settings, pagination, block, at) }
  }

  var pages = List.filled_by(pagination.page_count, page => Page {
    label: numbering.label_of(page, pagination.front_pages),
    side: numbering.side_of(page),
    lines: [],
  })

  // A page's lines are listed from top to bottom. That's the book's order, except that the figures
  // at its foot come last.
  for block, positions in pagination.positions {
    if not positions[0].is_at_foot { print_block(edit pages, block, settings[block], positions) }
  }

  for block, positions in pagination.positions {
    if positions[0].is_at_foot { print_block(edit pages, block, settings[block], positions) }
  }

  pages
}

fn print_block(edit pages: [Page], block: Size, setting: Setting, positions: [Position]) {
  for at, line in setting.lines {
    start = galley.start_of(setting.lines, at)
    pages[positions[at].page].lines.push(PlacedLine {
      block,
      start,
      end: line.end,
      text: setting.galley.text[start..line.end],
      top: positions[at].top,
      height: line.height,
    })
  }
}

pub spec fn are_labeled(pages: [Page], front_pages: Size) -> Bool {
  every index, page in pages {
    page.label.bytes == numbering.label_for(index, front_pages)
      and (page.side is :right) == (index % 2 == 0)
  }
}

// A block's line is among those of the page that it was given.
pub spec fn is_placed(
  pages: [Page],
  settings: [Setting],
  pagination: Pagination,
  block: Size,
  at: Size,
) -> Bool {
  if block >= settings.size or at >= settings[block].lines.size { return false }
  if block >= pagination.positions.size or at >= pagination.positions[block].size { return false }

  page = pagination.positions[block][at].page
  lines = settings[block].lines
  page < pages.size and any line in pages[page].lines {
    line.block == block and line.start == galley.start_of(lines, at) and line.end == lines[at].end
  }
}

// Some line of the block was given this page.
spec fn was_given(block: Int, page: Int, pagination: Pagination) -> Bool {
  0 <= block < pagination.positions.size
    and any position in pagination.positions[block] { position.page == page }
}

// No line runs off its page, and each is below all those that come before it there.
pub spec fn are_legible(pages: [Page], page_height: Int) -> Bool {
  every page in pages {
    every at, line in page.lines {
      line.top + line.height <= page_height
        and every above in 0..at { page.lines[above].top + page.lines[above].height <= line.top }
    }
  }
}

// A block's lines, in the order that a reader comes to them.
pub spec fn lines_of(pages: [Page], block: Int) -> [PlacedLine] {
  pages.flat_map(page => page.lines.filter(line => line.block == block))
}

pub spec fn as_measured(lines: [PlacedLine]) -> [Line] {
  lines.map(line => Line { end: line.end, height: line.height })
}

// The pages have the whole text of each galley just once, and nothing else.
pub spec fn spell_out(pages: [Page], galleys: [Galley]) -> Bool {
  (every page in pages {
    every line in page.lines { line.block < galleys.size }
  }) and every block, galley in galleys { run_through(lines_of(pages, block), galley.text.bytes) }
}

// Each line has its own bytes of the text and starts where the one before it ends, until the end.
spec fn run_through(lines: [PlacedLine], text: [u8]) -> Bool {
  lines.size > 0 and lines[lines.size - 1].end == text.size and every at, line in lines {
    galley.spells(text, line.start, line.end, line.text.bytes)
      and line.start == if at == 0 { 0 } else { lines[at - 1].end }
  }
}
