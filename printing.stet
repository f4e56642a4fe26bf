// Copies the lines of each block onto the pages that they were given.

import ./chapter { fits_every_line }
import ./galley { Galley, Line }
import ./numbering { Side }
import ./pagination { Pagination }
import ./setting { Setting }

// `text` is the bytes from `start` to `end` of the galley at `block` in `Layout.blocks`.
pub data PlacedLine { block: Size, start: Size, end: Size, text: Text, top: Size, height: Size }

// A blank page has a label and no lines.
pub data Page { label: Text, side: Side, lines: List<PlacedLine> }

pub fn pages_of(settings: [Setting], pagination: Pagination) -> List<Page> {
  proved require fits_every_line(pagination.positions, settings, pagination.page_height)

  spec galleys = settings.map(setting => setting.galley)

  claim are_labeled(result, pagination.front_pages)
  claim are_legible(result, pagination.page_height)
  claim spell_out(lines_on(result), galleys)
  claim as_measured(lines_on(result)) == measured_lines(settings)
  claim every index, page in result {
    every line in page.lines { was_given(line.block, index, pagination) }
  }

  claim every block, setting in settings {
    every at in 0..setting.lines.size { is_placed(result, settings, pagination, block, at) }
  }

  var pages = List.filled_by(pagination.page_count, page => Page {
    label: numbering.label_of(page, pagination.front_pages),
    side: numbering.side_of(page),
    lines: [],
  })

  // These are the lines that have been printed, and the page and the foot of the last one.
  spec var printed: [PlacedLine] = []
  spec var last_page = 0
  spec var foot = 0

  for block, setting in settings {
    // Pages fill in order, so reading through them gives the lines in the order of printing.
    invariant printed == lines_on(pages) and run_on(printed, galleys)
    invariant are_legible(pages, pagination.page_height) and are_blank_after(pages, last_page, foot)
    invariant if block == 0 {
      printed.size == 0 and last_page == 0 and foot == 0
    } else {
      last = settings[block - 1].lines.size - 1
      above = pagination.positions[block - 1][last]
      stop_at(printed, block - 1, galleys[block - 1].text.size)
        and last_page == above.page
        and foot == above.top + settings[block - 1].lines[last].height
    }

    for at, line in setting.lines {
      invariant as_measured(printed) == measured_lines(settings[..block]) + setting.lines[..at]
      invariant are_legible(pages, pagination.page_height)
        and are_blank_after(pages, last_page, foot)
      invariant if at == 0 {
        first = pagination.positions[block][0]
        (if block == 0 {
          printed.size == 0
        } else {
          stop_at(printed, block - 1, galleys[block - 1].text.size)
        }) and (first.page > last_page or (first.page == last_page and first.top >= foot))
      } else {
        above = pagination.positions[block][at - 1]
        stop_at(printed, block, setting.lines[at - 1].end)
          and last_page == above.page
          and foot == above.top + setting.lines[at - 1].height
      }

      // A line stays on its page once it's there.
      invariant every done in 0..at { is_placed(pages, settings, pagination, block, done) }

      position = pagination.positions[block][at]
      start = galley.start_of(setting.lines, at)
      placed = PlacedLine {
        block,
        start,
        end: line.end,
        text: setting.galley.text[start..line.end],
        top: position.top,
        height: line.height,
      }

      spec before = pages
      spec printed = printed + [placed]
      pages[position.page].lines.push(placed)
      proof a_line_on_the_last_page_comes_last(
        before,
        pages,
        position.page,
        printed[printed.size - 1],
      )
      spec last_page = position.page
      spec foot = position.top + line.height
    }
  }

  pages
}

pub spec fn are_labeled(pages: [Page], front_pages: Size) -> Bool {
  every index, page in pages {
    page.label.bytes == numbering.label_for(index, front_pages)
      and (page.side is :right) == (index % 2 == 0)
  }
}

// A block's line is among those of the page that it was given.
pub spec fn is_placed(
  pages: [Page],
  settings: [Setting],
  pagination: Pagination,
  block: Size,
  at: Size,
) -> Bool {
  if block >= settings.size or at >= settings[block].lines.size { return false }
  if block >= pagination.positions.size or at >= pagination.positions[block].size { return false }

  page = pagination.positions[block][at].page
  lines = settings[block].lines
  page < pages.size and any line in pages[page].lines {
    line.block == block and line.start == galley.start_of(lines, at) and line.end == lines[at].end
  }
}

// Some line of the block was given this page.
spec fn was_given(block: Int, page: Int, pagination: Pagination) -> Bool {
  0 <= block < pagination.positions.size
    and any position in pagination.positions[block] { position.page == page }
}

// No line runs off its page, and each is below all those that come before it there.
pub spec fn are_legible(pages: [Page], page_height: Int) -> Bool {
  every page in pages {
    every at, line in page.lines {
      line.top + line.height <= page_height
        and every above in 0..at { page.lines[above].top + page.lines[above].height <= line.top }
    }
  }
}

pub spec fn lines_on(pages: [Page]) -> [PlacedLine] { pages.flat_map(page => page.lines) }

pub spec fn as_measured(lines: [PlacedLine]) -> [Line] {
  lines.map(line => Line { end: line.end, height: line.height })
}

pub spec fn measured_lines(settings: [Setting]) -> [Line] {
  settings.flat_map(setting => setting.lines)
}

// Read in order, the lines give the whole text of each galley just once, and nothing else.
pub spec fn spell_out(lines: [PlacedLine], galleys: [Galley]) -> Bool {
  last = galleys.last() else return lines.size == 0
  run_on(lines, galleys) and stop_at(lines, galleys.size - 1, last.text.size)
}

// Each line has its own bytes of its galley, and starts where the one before it ends.
spec fn run_on(lines: [PlacedLine], galleys: [Galley]) -> Bool {
  every at, line in lines {
    line.block < galleys.size
      and galley.spells(galleys[line.block].text.bytes, line.start, line.end, line.text.bytes)
      and if at == 0 {
        line.block == 0 and line.start == 0
      } else {
        continues(line, lines[at - 1], galleys)
      }
  }
}

spec fn continues(line: PlacedLine, before: PlacedLine, galleys: [Galley]) -> Bool {
  if line.block == before.block { return line.start == before.end }
  line.block == before.block + 1
    and line.start == 0
    and before.block < galleys.size
    and before.end == galleys[before.block].text.size
}

spec fn stop_at(lines: [PlacedLine], block: Int, end: Int) -> Bool {
  lines.last() is some(last) and last.block == block and last.end == end
}

spec fn are_blank_after(pages: [Page], last_page: Int, foot: Int) -> Bool {
  every index, page in pages {
    (index <= last_page or page.lines.size == 0)
      and (index != last_page or every line in page.lines { line.top + line.height <= foot })
  }
}

proof fn blank_pages_add_no_lines(pages: [Page], count: Int) {
  require 0 <= count <= pages.size,
    every index in count..pages.size { pages[index].lines.size == 0 }

  claim lines_on(pages) == lines_on(pages[..count])
}

proof fn a_line_on_the_last_page_comes_last(
  before: [Page],
  after: [Page],
  last: Int,
  line: PlacedLine,
) {
  require 0 <= last < before.size and after.size == before.size
  require after[last].lines == before[last].lines + [line]
  require every index in 0..last { after[index] == before[index] }
  require every index in last + 1..before.size {
    before[index].lines.size == 0 and after[index].lines.size == 0
  }

  claim lines_on(after) == lines_on(before) + [line]

  blank_pages_add_no_lines(before, last + 1)
  blank_pages_add_no_lines(after, last + 1)
  prove after[..last] == before[..last]
}
