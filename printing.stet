// Copies the lines of each block onto the pages that they were given.

part proofs/printing

import ./chapter { fits_every_line }
import ./galley { Galley, Line }
import ./numbering { Side }
import ./pagination { Pagination }
import ./paging { Position }
import ./setting { Setting }

// `text` is the bytes from `start` to `end` of the galley at `block` in `Layout.blocks`.
pub data PlacedLine { block: Size, start: Size, end: Size, text: Text, top: Size, height: Size }

// A blank page has a label and no lines.
pub data Page { label: Text, side: Side, lines: List<PlacedLine> }

pub fn pages_of(settings: [Setting], pagination: Pagination) -> List<Page> {
  proved require fits_every_line(pagination.positions, settings, pagination.page_height)

  spec galleys = settings.map(setting => setting.galley)

  claim result.size == pagination.page_count
  claim are_labeled(result, pagination.front_pages, pagination.one_sided)
  claim are_legible(result, pagination.page_height)
  claim spell_out(result, galleys)
  claim list_the_foot_last(result, pagination)
  claim every block, setting in settings { as_measured(lines_of(result, block)) == setting.lines }
  claim every index, page in result {
    every line in page.lines { was_given(line.block, index, pagination) }
  }

  claim every block, setting in settings {
    every at in 0..setting.lines.size { is_placed(result, settings, pagination, block, at) }
  }

  var pages = List.filled_by(pagination.page_count, page => Page {
    label: numbering.label_of(page, pagination.front_pages),
    side: numbering.side_of(page, pagination.one_sided),
    lines: [],
  })

  // A page's lines are listed from top to bottom, so the figures at its foot come last.
  print_blocks(edit pages, settings, pagination, at_foot: false)
  print_blocks(edit pages, settings, pagination, at_foot: true)
  pages
}

fn print_blocks(edit pages: [Page], settings: [Setting], pagination: Pagination, at_foot: Bool) {
  proved require fits_every_line(pagination.positions, settings, pagination.page_height)
  proved require have_blocks_before(pages, settings, pagination, 0, at_foot)

  claim have_blocks_before(pages, settings, pagination, settings.size, at_foot)

  for block, positions in pagination.positions {
    invariant have_blocks_before(pages, settings, pagination, block, at_foot)

    if positions[0].is_at_foot != at_foot { continue }

    spec before = pages
    print_block(edit pages, block, settings[block], positions)
    proof a_block_goes_below_those_before(before, pages, settings, pagination, block)
  }
}

fn print_block(edit pages: [Page], block: Size, setting: Setting, positions: [Position]) {
  proved require run_down(positions, setting.lines)
  proved require every page in pages {
    every line in page.lines { line.block != block }
  }

  claim adds_lines(old pages, pages, block, setting, positions, setting.lines.size)

  for at, line in setting.lines {
    invariant adds_lines(old pages, pages, block, setting, positions, at)

    start = galley.start_of_line(setting.lines, at)
    placed = PlacedLine {
      block,
      start,
      end: line.end,
      text: setting.galley.text[start..line.end],
      top: positions[at].top,
      height: line.height,
    }

    spec (before, added) = (pages, placed)
    pages[positions[at].page].lines.push(placed)
    proof a_line_comes_last_in_its_block(before, pages, positions[at].page, added)
  }
}

pub spec fn are_labeled(pages: [Page], front_pages: Size, one_sided: Bool) -> Bool {
  every index, page in pages {
    page.label.bytes == numbering.label_for(index, front_pages)
      and (page.side is :right) == numbering.is_right_hand(index, one_sided)
  }
}

pub spec fn are_all_printed_fronts(pages: [Page]) -> Bool {
  opaque

  every page in pages { page.side is :right and page.lines.size > 0 }
}

// A block's line is among those of the page that it was given.
pub spec fn is_placed(
  pages: [Page],
  settings: [Setting],
  pagination: Pagination,
  block: Size,
  at: Size,
) -> Bool {
  if block >= settings.size or at >= settings[block].lines.size { return false }
  if block >= pagination.positions.size or at >= pagination.positions[block].size { return false }

  page = pagination.positions[block][at].page
  lines = settings[block].lines
  page < pages.size and any line in pages[page].lines {
    line.block == block
      and line.start == galley.start_of_line(lines, at)
      and line.end == lines[at].end
  }
}

// Some line of the block was given this page.
pub spec fn was_given(block: Int, page: Int, pagination: Pagination) -> Bool {
  0 <= block < pagination.positions.size
    and any position in pagination.positions[block] { position.page == page }
}

// A page's lines are in the book's order, except that those of the figures at its foot come last.
pub spec fn list_the_foot_last(pages: [Page], pagination: Pagination) -> Bool {
  every page in pages {
    every at, line in page.lines {
      every above in 0..at {
        not is_listed_before(
          line.block,
          page.lines[above].block,
          is_at_foot(pagination, page.lines[above].block),
          pagination,
        )
      }
    }
  }
}

// Whether a block's lines are listed before those of another, which is or isn't at the foot.
pub spec fn is_listed_before(
  block: Int,
  other: Int,
  other_is_at_foot: Bool,
  pagination: Pagination,
) -> Bool {
  if is_at_foot(pagination, block) == other_is_at_foot { block < other } else { other_is_at_foot }
}

pub spec fn is_at_foot(pagination: Pagination, block: Int) -> Bool {
  pagination.positions.get(block)?.first()?.is_at_foot == true
}

// No line runs off its page, and each is below all those that come before it there.
pub spec fn are_legible(pages: [Page], page_height: Int) -> Bool {
  every page in pages {
    every at, line in page.lines {
      line.top + line.height <= page_height
        and every above in 0..at { page.lines[above].top + page.lines[above].height <= line.top }
    }
  }
}

// A block's lines, in the order that a reader comes to them.
pub spec fn lines_of(pages: [Page], block: Int) -> [PlacedLine] {
  pages.flat_map(page => page.lines.filter(line => line.block == block))
}

pub spec fn as_measured(lines: [PlacedLine]) -> [Line] {
  lines.map(line => Line { end: line.end, height: line.height })
}

// The pages have the whole text of each galley just once, and nothing else.
pub spec fn spell_out(pages: [Page], galleys: [Galley]) -> Bool {
  (every page in pages {
    every line in page.lines { line.block < galleys.size }
  }) and every block, galley in galleys { run_through(lines_of(pages, block), galley.text.bytes) }
}

// Each line has its own bytes of the text and starts where the one before it ends, until the end.
spec fn run_through(lines: [PlacedLine], text: [u8]) -> Bool {
  lines.size > 0 and lines[lines.size - 1].end == text.size and every at, line in lines {
    galley.spells(text, line.start, line.end, line.text.bytes)
      and line.start == if at == 0 { 0 } else { lines[at - 1].end }
  }
}

// A reader comes to every line of one block before any line of another.
pub spec fn is_printed_before(pages: [Page], block: Int, other: Int) -> Bool {
  opaque

  every index, page in pages {
    every at, line in page.lines {
      if line.block == block {
        (every above in 0..at { page.lines[above].block != other })
          and every earlier in 0..index { not has_block(pages[earlier], other) }
      }
    }
  }
}

// Each page has only blocks before this one, or only the others, and the first kind comes first.
pub spec fn turn_before(pages: [Page], opening: Int) -> Bool {
  opaque

  every index, page in pages {
    every line in page.lines {
      line.block >= opening or every earlier in 0..=index {
        every other in pages[earlier].lines { other.block < opening }
      }
    }
  }
}

// A block is on one page, unless it's taller than that.
pub spec fn is_whole_if_it_fits(pages: [Page], block: Int, page_height: Int) -> Bool {
  opaque

  as_measured(lines_of(pages, block)).sum(line => line.height) > page_height
    or every index, page in pages {
      every earlier in 0..index {
        not (has_block(page, block) and has_block(pages[earlier], block))
      }
    }
}

// This is the first page that has any of a block's lines.
pub spec fn first_appears_on(pages: [Page], block: Int, page: Int) -> Bool {
  opaque

  0 <= page < pages.size
    and has_block(pages[page], block)
    and every earlier in 0..page { not has_block(pages[earlier], block) }
}

spec fn has_block(page: Page, block: Int) -> Bool {
  any line in page.lines { line.block == block }
}
