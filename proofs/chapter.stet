// How a chapter's blocks map to rows and figures, and why their lines then keep the rules.

part of chapter

spec fn is_kept_whole(passages: [Passage], block: Int, lines: [Line], page_height: Int) -> Bool {
  0 <= block < passages.size
    and passages[block].block.keep_together
    and not passages[block].block.floats
    and lines.sum(line => line.height) <= page_height
}

spec fn rows_before(passages: [Passage], settings: [Setting], block: Int) -> Int {
  claim result >= 0

  if not (0 < block <= settings.size) { return 0 }

  own = if floats(passages, block - 1) { 0 } else { settings[block - 1].lines.size }
  rows_before(passages, settings, block - 1) + own
}

// Each line of text in the first few blocks has a row of its own height.
spec fn are_rows_of(rows: [Row], passages: [Passage], settings: [Setting], blocks: Int) -> Bool {
  blocks <= settings.size
    and rows.size == rows_before(passages, settings, blocks)
    and every block in 0..blocks {
      floats(passages, block) or every at in 0..settings[block].lines.size {
        row = rows_before(passages, settings, block) + at
        row < rows.size and rows[row].height == settings[block].lines[at].height
      }
    }
}

spec fn figures_before(passages: [Passage], block: Int) -> Int {
  claim result >= 0

  if block <= 0 { return 0 }
  figures_before(passages, block - 1) + if floats(passages, block - 1) { 1 } else { 0 }
}

// Each figure in the first few blocks has its shape, and its place among the rows.
spec fn are_figures_of(
  figures: [Figure],
  offsets: [List<Position>],
  passages: [Passage],
  settings: [Setting],
  blocks: Int,
  page_height: Int,
) -> Bool {
  blocks <= settings.size
    and figures.size == offsets.size == figures_before(passages, blocks)
    and every block in 0..blocks {
      if floats(passages, block) {
        index = figures_before(passages, block)
        index < figures.size
          and figures[index].rows_before == rows_before(passages, settings, block)
          and has_shape(figures[index], offsets[index], settings[block].lines, page_height)
      }
    }
}

// A figure's lines begin at the top of page 0 and skip no page. If they'd fit on one, they're on
// it.
spec fn are_offsets_of(offsets: [Position], lines: [Line], page_height: Int) -> Bool {
  last = offsets.last() else return false

  is_stacked(offsets, lines, page_height)
    and offsets[0].page == 0
    and offsets[0].top == 0
    and (last.page == 0 or lines.sum(line => line.height) > page_height)
    and every page in 0..=last.page { has_offset_on(offsets, page) }
}

spec fn has_offset_on(offsets: [Position], page: Int) -> Bool {
  any offset in offsets { offset.page == page }
}

spec fn has_shape(figure: Figure, offsets: [Position], lines: [Line], page_height: Int) -> Bool {
  last = lines.size - 1
  are_offsets_of(offsets, lines, page_height)
    and figure.extra_pages == offsets[last].page
    and figure.height == offsets[last].top + lines[last].height
}

spec fn has_room_at(figure: Figure, start: Position, page_height: Int) -> Bool {
  start.top + figure.height <= page_height and (figure.extra_pages == 0 or start.top == 0)
}

// The lines take up the room that their figure was given, and no more.
spec fn is_laid_out_as(
  positions: [Position],
  lines: [Line],
  figure: Figure,
  start: Position,
  page_height: Int,
) -> Bool {
  last_page = start.page + figure.extra_pages

  is_stacked(positions, lines, page_height)
    and positions.first()?.page == start.page
    and (every at, position in positions {
      position.is_at_foot == start.is_at_foot
        and start.page <= position.page <= last_page
        and start.top <= position.top
        and (position.page < last_page
          or position.top + lines[at].height <= start.top + figure.height)
    })
    and every page in start.page..=last_page {
      any position in positions { position.page == page }
    }
}

// A block's lines are where its rows were put, or where its figure was.
spec fn is_from(
  positions: [Position],
  placing: Placing,
  figures: [Figure],
  passages: [Passage],
  settings: [Setting],
  block: Int,
  page_height: Int,
) -> Bool {
  if not (0 <= block < settings.size) { return false }

  lines = settings[block].lines
  if floats(passages, block) {
    index = figures_before(passages, block)
    return index < min(figures.size, placing.figures.size)
      and is_laid_out_as(positions, lines, figures[index], placing.figures[index], page_height)
  }

  first = rows_before(passages, settings, block)
  positions.size == lines.size
    and first + lines.size <= placing.rows.size
    and every at, position in positions { position == placing.rows[first + at] }
}

// There's room for all of the block where it begins, so each of its lines follows the one before.
proof fn a_whole_block_stays_on_its_page(
  placing: Placing,
  rows: [Row],
  figures: [Figure],
  first_page: Int,
  page_height: Int,
  first: Int,
  lines: [Line],
  last: Int,
) {
  require is_whole_block_at(rows, first, lines), 0 <= last < lines.size
  require placing.rows.size == rows.size, paging.places_rows(placing, rows, first_page, page_height)
  require paging.wastes_no_space(placing, rows, figures)
  require paging.keeps_groups(placing, rows, figures, page_height)

  claim every at in 0..=last { placing.rows[first + at].page == placing.rows[first].page }
  claim placing.rows[first + last].top + lines[last..].sum(line => line.height) <= page_height

  if last > 0 {
    a_whole_block_stays_on_its_page(
      placing,
      rows,
      figures,
      first_page,
      page_height,
      first,
      lines,
      last - 1,
    )
  }
}

proof fn each_row_and_figure_has_a_block(
  positions: [List<Position>],
  placing: Placing,
  figures: [Figure],
  passages: [Passage],
  settings: [Setting],
  blocks: Int,
  page_height: Int,
) {
  require 0 <= blocks <= positions.size
  require every block, own in positions {
    is_from(own, placing, figures, passages, settings, block, page_height)
  }

  claim every row, position in placing.rows {
    if row < rows_before(passages, settings, blocks) { has_line_on(positions, position.page) }
  }

  claim every index in 0..min(
    figures_before(passages, blocks),
    min(figures.size, placing.figures.size),
  ) {
    start = placing.figures[index]
    every page in start.page..=start.page + figures[index].extra_pages {
      has_line_on(positions, page)
    }
  }

  if blocks > 0 {
    each_row_and_figure_has_a_block(
      positions,
      placing,
      figures,
      passages,
      settings,
      blocks - 1,
      page_height,
    )
  }
}

proof fn blocks_are_placed_as_their_rows(
  positions: [List<Position>],
  placing: Placing,
  rows: [Row],
  figures: [Figure],
  offsets: [List<Position>],
  passages: [Passage],
  settings: [Setting],
  first_page: Int,
  page_height: Int,
) {
  require positions.size == settings.size > 0
  require are_rows_of(rows, passages, settings, settings.size)
  require are_figures_of(figures, offsets, passages, settings, settings.size, page_height)
  require every block, setting in settings {
    if is_kept_whole(passages, block, setting.lines, page_height) {
      is_whole_block_at(rows, rows_before(passages, settings, block), setting.lines)
    }
  }

  require every row in rows { row.height <= row.needed_height() }
  require placing.rows.size == rows.size, placing.figures.size == figures.size
  require paging.is_sound(placing, rows, figures, first_page, page_height)
  require paging.opens_at(placing, figures, first_page)
  require every block, own in positions {
    is_from(own, placing, figures, passages, settings, block, page_height)
  }

  claim fits_every_line(positions, settings, page_height)
  claim keeps_the_order(positions, passages)
  claim fills(positions, first_page, placing.end_page)
  claim keeps_blocks_whole(positions, passages, settings, page_height)

  prove has_every_line(positions, settings)
  prove every block, own in positions { is_stacked(own, settings[block].lines, page_height) }
  prove every block in 0..settings.size {
    every earlier in 0..block {
      rows_before(passages, settings, earlier + 1) <= rows_before(passages, settings, block)
        and figures_before(passages, earlier + 1) <= figures_before(passages, block)
    }
  }

  // Each of two blocks is text or a figure, and only a figure that's on one page is at a foot.
  prove every block, own in positions {
    every earlier in 0..block {
      if positions[earlier][0].is_at_foot and not own[0].is_at_foot {
        is_above(own, settings[block].lines, positions[earlier])
      } else {
        is_above(positions[earlier], settings[earlier].lines, own)
      }
    }
  } by {
    // This block is where its rows or its figure were placed.
    prove is_from(own, placing, figures, passages, settings, block, page_height)

    // So is the earlier one.
    prove is_from(positions[earlier], placing, figures, passages, settings, earlier, page_height)
    prove if positions[earlier][0].is_at_foot {
      floats(passages, earlier) and every position in positions[earlier] {
        position.page == placing.figures[figures_before(passages, earlier)].page
      }
    }
  }

  each_row_and_figure_has_a_block(
    positions, placing, figures, passages, settings, settings.size, page_height,
  )

  prove every block, setting in settings {
    if is_kept_whole(passages, block, setting.lines, page_height) {
      every position in positions[block] { position.page == positions[block][0].page }
    }
  } by {
    if is_kept_whole(passages, block, setting.lines, page_height) {
      a_whole_block_stays_on_its_page(
        placing,
        rows,
        figures,
        first_page,
        page_height,
        rows_before(passages, settings, block),
        setting.lines,
        setting.lines.size - 1,
      )
    }
  }
}
