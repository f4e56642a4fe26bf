// Copies the lines of each block onto the pages that they were given.

import ./galley
import ./numbering { Side }
import ./pagination { Pagination }
import ./setting { Setting }

// `text` is the bytes from `start` to `end` of the galley at `block` in `Layout.blocks`.
pub data PlacedLine { block: Size, start: Size, end: Size, text: Text, top: Size, height: Size }

// A blank page has a label and no lines.
pub data Page { label: Text, side: Side, lines: List<PlacedLine> }

pub fn pages_of(settings: [Setting], pagination: Pagination) -> List<Page> {
  claim are_labeled(result, pagination.front_pages)
  claim every block, setting in settings {
    every at in 0..setting.lines.size { is_placed(result, settings, pagination, block, at) }
  }

  var pages = List.filled_by(pagination.page_count, page => Page {
    label: numbering.label_of(page, pagination.front_pages),
    side: numbering.side_of(page),
    lines: [],
  })

  for block, setting in settings {
    invariant every done in 0..block {
      every at in 0..settings[done].lines.size { is_placed(pages, settings, pagination, done, at) }
    }

    for at, line in setting.lines {
      invariant every done in 0..at { is_placed(pages, settings, pagination, block, done) }

      position = pagination.positions[block][at]
      start = galley.start_of(setting.lines, at)
      pages[position.page].lines.push(PlacedLine {
        block,
        start,
        end: line.end,
        text: setting.galley.text[start..line.end],
        top: position.top,
        height: line.height,
      })
    }
  }

  pages
}

pub spec fn are_labeled(pages: [Page], front_pages: Size) -> Bool {
  every index, page in pages {
    page.label.bytes == numbering.label_for(index, front_pages)
      and (page.side is :right) == (index % 2 == 0)
  }
}

// A block's line is among those of the page that it was given.
spec fn is_placed(
  pages: [Page],
  settings: [Setting],
  pagination: Pagination,
  block: Size,
  at: Size,
) -> Bool {
  if block >= settings.size or at >= settings[block].lines.size { return false }
  if block >= pagination.positions.size or at >= pagination.positions[block].size { return false }

  page = pagination.positions[block][at].page
  lines = settings[block].lines
  page < pages.size and any line in pages[page].lines {
    line.block == block and line.start == galley.start_of(lines, at) and line.end == lines[at].end
  }
}
