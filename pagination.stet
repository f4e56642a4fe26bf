// Puts a whole manuscript's lines on pages, following each block's rules about breaks.

import ./book { Options }
import ./manuscript { Link, Manuscript, Mark }
import ./paging { Break, Position, Row }
import ./setting { Setting }
import ./wording { Sightline }

// `positions` has a list for each block, with the position of each of its lines.
pub data Pagination { positions: List<List<Position>>, front_pages: Size, page_count: Size }

pub fn Pagination.new(manuscript: Manuscript, settings: [Setting], options: Options) -> Pagination {
  all = paging.paginate(rows_of(manuscript, settings, options), options.page_height)

  var positions = List<List<Position>>(), first_row = 0
  for setting in settings {
    positions.push(copy all[first_row..first_row + setting.lines.size])
    first_row += setting.lines.size
  }

  page_count = if all.last() is some(last) { last.page + 1 } else { 0 }
  front_pages = if positions.get(manuscript.first_of_body) is some(opening) {
    opening[0].page
  } else {
    page_count
  }

  Pagination { positions, front_pages, page_count }
}

fn rows_of(manuscript: Manuscript, settings: [Setting], options: Options) -> List<Row> {
  var rows = List<Row>()
  for index, setting in settings {
    block = manuscript.passages[index].block
    for at, line in setting.lines {
      if at == 0 {
        break_before = break_before_block(manuscript, index)
        rows.push(Row { height: line.height, space_before: block.space_before, break_before })
        continue
      }

      strands_lines = min(at, setting.lines.size - at) < options.fewest_lines_at_break
      is_kept = block.keep_together or strands_lines
      rows.push(Row {
        height: line.height,
        break_before: if is_kept { :avoided } else { :allowed },
      })
    }
  }

  rows
}

fn break_before_block(manuscript: Manuscript, index: Size) -> Break {
  if index == manuscript.first_of_body { return :right_page }

  is_kept = index > 0 and manuscript.passages[index - 1].block.keep_with_next

  match manuscript.passages[index].block.start {
    :anywhere => if is_kept { :avoided } else { :allowed }
    :new_page => :new_page
    :right_page => :right_page
  }
}

// The page on which a piece begins.
pub fn Pagination.page_of(self, mark: Mark, settings: [Setting]) -> Size {
  @positions[mark.block][settings[mark.block].extents[mark.piece].first].page
}

pub fn Pagination.sightline(self, link: Link, settings: [Setting]) -> Sightline {
  last_line = settings[link.at.block].extents[link.at.piece].last

  Sightline {
    first_page: @page_of(link.at, settings),
    last_page: @positions[link.at.block][last_line].page,
    target_page: @page_of(link.target, settings),
  }
}

// The text that these pages call for.
pub fn Pagination.text_for(self, link: Link, settings: [Setting]) -> Text {
  link.reference.text_for(@sightline(link, settings), @front_pages)
}
