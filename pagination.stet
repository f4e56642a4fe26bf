// Puts a whole manuscript's lines on pages, a chapter at a time.

part proofs/pagination

import ./book { Options }
import ./chapter { Chapter, fits_every_line, floats, has_line_on }
import ./galley { Extent }
import ./manuscript { Link, Manuscript, Mark, Passage, start_at }
import ./numbering { is_right_hand }
import ./paging { Position }
import ./setting { Setting }
import ./wording { Sightline }

// `positions` has a list for each block, with the position of each of its lines.
pub data Pagination {
  positions: List<List<Position>>,
  front_pages: Size,
  page_count: Size,
  page_height: Size,
  one_sided: Bool,
}

pub fn Pagination.new(manuscript: Manuscript, settings: [Setting], options: Options) -> Pagination {
  claim result.page_height == options.page_height and result.one_sided == options.one_sided
  claim fits_every_line(result.positions, settings, options.page_height)
  claim opens_body_at(result, manuscript.first_of_body)
  claim keeps_order_chapters_and_whole_blocks(
    result.positions, manuscript.passages, settings, options.page_height,
  )
  claim turns_pages_as_asked(result.positions, manuscript, result.page_count, options.one_sided)
  claim fills_every_sheet(result)
  claim terminates

  var positions = List<List<Position>>(), page_count = 0
  while positions.size < settings.size {
    invariant is_sound(positions, manuscript, settings, page_count, options)
    decreases settings.size - positions.size

    first = positions.size
    var end = first + 1
    while end < settings.size and manuscript.chapter_start(end) is :anywhere {
      invariant every block in first + 1..end { start_at(manuscript, block) is :anywhere }
      decreases settings.size - end

      end += 1
    }

    leaves_blank = manuscript.chapter_start(first) is :right_page
      and numbering.side_of(page_count, options.one_sided) is :left
    first_page = if leaves_blank { page_count + 1 } else { page_count }
    placed = Chapter(manuscript.passages[first..end], settings[first..end], options, first_page)

    page_count = placed.end_page
    positions.append(placed.positions)
  }

  front_pages = if positions.get(manuscript.first_of_body) is some(opening) {
    opening[0].page
  } else {
    page_count
  }

  Pagination {
    positions,
    front_pages,
    page_count,
    page_height: options.page_height,
    one_sided: options.one_sided,
  }
}

// The page on which a piece begins.
fn Pagination.page_of(self, mark: Mark, settings: [Setting]) -> Size {
  claim result == first_page_of(self, mark, settings)

  @positions[mark.block][settings[mark.block].extents[mark.piece].first].page
}

// The page that's given for a target or a listing. An anchor's is where it leads.
pub fn Pagination.page_to_cite(
  self,
  mark: Mark,
  manuscript: Manuscript,
  settings: [Setting],
) -> Size {
  claim can_cite(self, mark, manuscript, settings)
    and result == cited_page_of(self, mark, manuscript, settings)

  if manuscript.leads_to[mark.block] is some(block) {
    @positions[block][0].page
  } else {
    @page_of(mark, settings)
  }
}

pub fn Pagination.sightline(
  self,
  link: Link,
  manuscript: Manuscript,
  settings: [Setting],
) -> Sightline {
  claim result == sightline_of(self, link, manuscript, settings)

  last_line = settings[link.at.block].extents[link.at.piece].last

  Sightline {
    first_page: @page_of(link.at, settings),
    last_page: @positions[link.at.block][last_line].page,
    target_page: @page_to_cite(link.target, manuscript, settings),
  }
}

// The text that these pages call for.
pub fn Pagination.text_for(self, link: Link, manuscript: Manuscript, settings: [Setting]) -> Text {
  link.reference.text_for(@sightline(link, manuscript, settings), @front_pages, @one_sided)
}

// All that a pagination has to be, for a layout to be made from it and these settings.
pub spec fn is_pagination_of(
  pagination: Pagination,
  manuscript: Manuscript,
  settings: [Setting],
) -> Bool {
  setting.are_settings_of(settings, manuscript.passages)
    and fits_every_line(pagination.positions, settings, pagination.page_height)
    and opens_body_at(pagination, manuscript.first_of_body)
    and fills_every_sheet(pagination)
    and keeps_order_chapters_and_whole_blocks(
      pagination.positions, manuscript.passages, settings, pagination.page_height,
    )
}

pub spec fn sightline_of(
  pagination: Pagination,
  link: Link,
  manuscript: Manuscript,
  settings: [Setting],
) -> Sightline {
  Sightline {
    first_page: first_page_of(pagination, link.at, settings),
    last_page: last_page_of(pagination, link.at, settings),
    target_page: cited_page_of(pagination, link.target, manuscript, settings),
  }
}

pub spec fn can_cite(
  pagination: Pagination,
  mark: Mark,
  manuscript: Manuscript,
  settings: [Setting],
) -> Bool {
  mark.block < manuscript.leads_to.size and match manuscript.leads_to[mark.block] {
    some(block) => block < pagination.positions.size
    none => setting.has_piece(settings, mark)
  }
}

pub spec fn cited_page_of(
  pagination: Pagination,
  mark: Mark,
  manuscript: Manuscript,
  settings: [Setting],
) -> Size {
  if mark.block < manuscript.leads_to.size and manuscript.leads_to[mark.block] is some(block) {
    return page_of_line(pagination, block, 0)
  }

  first_page_of(pagination, mark, settings)
}

pub spec fn first_page_of(pagination: Pagination, mark: Mark, settings: [Setting]) -> Size {
  page_of_line(pagination, mark.block, extent_at(settings, mark).first)
}

pub spec fn last_page_of(pagination: Pagination, mark: Mark, settings: [Setting]) -> Size {
  page_of_line(pagination, mark.block, extent_at(settings, mark).last)
}

spec fn page_of_line(pagination: Pagination, block: Int, line: Int) -> Size {
  pagination.positions.get(block)?.get(line)?.page else 0
}

spec fn extent_at(settings: [Setting], mark: Mark) -> Extent {
  settings.get(mark.block)?.extents.get(mark.piece) else Extent { first: 0, last: 0 }
}

// The front matter's pages have just the blocks before this one, which begins the next page, and
// that's a right-hand one.
pub spec fn opens_body_at(pagination: Pagination, first_of_body: Int) -> Bool {
  every block, positions in pagination.positions {
    every at, position in positions {
      (position.page < pagination.front_pages) == (block < first_of_body)
        and if block == first_of_body and at == 0 {
          position.page == pagination.front_pages
            and is_right_hand(position.page, pagination.one_sided)
        }
    }
  }
}

// Text is in order and so are figures, which stay in their chapters. Neither a figure nor a block
// that's kept together is split, if it would fit on a page.
pub spec fn keeps_order_chapters_and_whole_blocks(
  positions: [List<Position>],
  passages: [Passage],
  settings: [Setting],
  page_height: Int,
) -> Bool {
  opaque

  chapter.keeps_the_order(positions, passages)
    and chapter.keeps_blocks_whole(positions, passages, settings, page_height)
    and every block in 0..min(positions.size, passages.size) {
      if book.opens_a_chapter(passages[block].block) { turns_the_page_at(positions, block) }
    }
}

// The blocks before this one are all on earlier pages than it and those after it.
pub spec fn turns_the_page_at(positions: [List<Position>], opening: Int) -> Bool {
  0 <= opening < positions.size and positions[opening].size > 0 and every block, own in positions {
    every position in own {
      (position.page < positions[opening][0].page) == (block < opening)
    }
  }
}

// In a one-sided book, each page has a line.
pub spec fn fills_every_sheet(pagination: Pagination) -> Bool {
  if pagination.one_sided {
    every page in 0..pagination.page_count { has_line_on(pagination.positions, page) }
  }
}

// A block that asks for a new or a right-hand page gets it. Only a left-hand page is left blank,
// and only to reach a right-hand one.
spec fn turns_pages_as_asked(
  positions: [List<Position>],
  manuscript: Manuscript,
  page_count: Int,
  one_sided: Bool,
) -> Bool {
  opaque

  (every block in 0..positions.size {
    start = start_at(manuscript, block)
    start is :anywhere
      or (turns_the_page_at(positions, block)
        and (start is :new_page or is_right_hand(positions[block][0].page, one_sided)))
  })
    and every page in 0..page_count {
      has_line_on(positions, page)
        or (not is_right_hand(page, one_sided) and any block, own in positions {
          start_at(manuscript, block) is :right_page and own.first()?.page == page + 1
        })
    }
}
