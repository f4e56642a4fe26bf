// A chapter's pages come after all the earlier ones, so what holds of each holds of them together.

part of pagination

// The first few blocks have been placed, on the first `page_count` pages.
spec fn is_sound(
  positions: [List<Position>],
  manuscript: Manuscript,
  settings: [Setting],
  page_count: Int,
  page_height: Int,
) -> Bool {
  opaque

  if positions.size > settings.size { return false }

  done = settings[..positions.size]
  ends_before(positions, page_count)
    and fits_every_line(positions, done, page_height)
    and follows_the_rules(positions, manuscript.passages, done, page_height)
    and turns_pages_as_asked(positions, manuscript, page_count)
}

spec fn ends_before(positions: [List<Position>], page: Int) -> Bool {
  every own in positions {
    every position in own { position.page < page }
  }
}

// `all` is the earlier blocks and then the chapter's, and `page` is the first of the chapter's.
spec fn are_joined(
  all: [List<Position>],
  earlier: [List<Position>],
  own: [List<Position>],
  page: Int,
) -> Bool {
  all.size == earlier.size + own.size and every block, positions in all {
    positions == (if block < earlier.size { earlier[block] } else { own[block - earlier.size] })
      and positions.size > 0
      and every position in positions { (position.page < page) == (block < earlier.size) }
  }
}

proof fn joined_lines_fit(
  all: [List<Position>],
  earlier: [List<Position>],
  own: [List<Position>],
  page: Int,
  settings: [Setting],
  page_height: Int,
) {
  require are_joined(all, earlier, own, page), all.size <= settings.size
  require fits_every_line(earlier, settings[..earlier.size], page_height)
  require fits_every_line(own, settings[earlier.size..all.size], page_height)

  claim fits_every_line(all, settings[..all.size], page_height)

  prove every block in 0..earlier.size { settings[..earlier.size][block] == settings[block] }
  prove every block in earlier.size..all.size {
    settings[earlier.size..all.size][block - earlier.size] == settings[block]
  }

  prove every block in 0..all.size {
    chapter.is_stacked(all[block], settings[block].lines, page_height)
  }
}

proof fn joined_blocks_keep_the_order(
  all: [List<Position>],
  earlier: [List<Position>],
  own: [List<Position>],
  page: Int,
  passages: [Passage],
) {
  require are_joined(all, earlier, own, page), all.size <= passages.size
  require chapter.keeps_the_order(earlier, passages)
  require chapter.keeps_the_order(own, passages[earlier.size..all.size])

  claim chapter.keeps_the_order(all, passages)
}

proof fn joined_blocks_stay_whole(
  all: [List<Position>],
  earlier: [List<Position>],
  own: [List<Position>],
  page: Int,
  passages: [Passage],
  settings: [Setting],
  page_height: Int,
) {
  require are_joined(all, earlier, own, page), all.size <= min(passages.size, settings.size)
  require chapter.keeps_blocks_whole(earlier, passages, settings[..earlier.size], page_height)
  require chapter.keeps_blocks_whole(
    own,
    passages[earlier.size..all.size],
    settings[earlier.size..all.size],
    page_height,
  )

  claim chapter.keeps_blocks_whole(all, passages, settings[..all.size], page_height)

  prove every block in 0..earlier.size { settings[..earlier.size][block] == settings[block] }
  prove every block in earlier.size..all.size {
    settings[earlier.size..all.size][block - earlier.size] == settings[block]
  }
}

proof fn joined_pages_turn_as_asked(
  all: [List<Position>],
  earlier: [List<Position>],
  placed: Chapter,
  manuscript: Manuscript,
  page_count: Int,
  first_page: Int,
) {
  require are_joined(all, earlier, placed.positions, first_page)
  require turns_pages_as_asked(earlier, manuscript, page_count)
  require chapter.fills(placed.positions, first_page, placed.end_page)
  require begins_a_chapter(manuscript, earlier.size, all.size, page_count, first_page)

  claim turns_pages_as_asked(all, manuscript, placed.end_page)

  prove all[earlier.size][0].page == first_page and turns_the_page_at(all, earlier.size)
  prove every block in 0..earlier.size {
    if turns_the_page_at(earlier, block) { turns_the_page_at(all, block) }
  }

  prove every block, own in placed.positions { all[earlier.size + block] == own }
  prove every block, own in earlier { all[block] == own }
  prove every page in first_page..placed.end_page { has_line_on(all, page) }
}

// The blocks from `first` up to `end` are a chapter, and `first_page` is the next that will do for
// it.
spec fn begins_a_chapter(
  manuscript: Manuscript,
  first: Int,
  end: Int,
  page_count: Int,
  first_page: Int,
) -> Bool {
  blank_pages = if start_at(manuscript, first) is :right_page { page_count % 2 } else { 0 }
  0 <= page_count
    and first_page == page_count + blank_pages
    and every block in first + 1..end { start_at(manuscript, block) is :anywhere }
}

proof fn a_chapter_keeps_it_sound(
  earlier: [List<Position>],
  placed: Chapter,
  manuscript: Manuscript,
  settings: [Setting],
  page_count: Int,
  first_page: Int,
  page_height: Int,
) {
  spec (first, end) = (earlier.size, earlier.size + placed.positions.size)

  require end <= min(settings.size, manuscript.passages.size)
  require is_sound(earlier, manuscript, settings, page_count, page_height)
  require begins_a_chapter(manuscript, first, end, page_count, first_page)
  require fits_every_line(placed.positions, settings[first..end], page_height)
  require chapter.keeps_the_order(placed.positions, manuscript.passages[first..end])
  require chapter.fills(placed.positions, first_page, placed.end_page)
  require chapter.keeps_blocks_whole(
    placed.positions,
    manuscript.passages[first..end],
    settings[first..end],
    page_height,
  )

  claim is_sound(earlier + placed.positions, manuscript, settings, placed.end_page, page_height)

  all = earlier + placed.positions
  prove first_page <= placed.positions[0][0].page < placed.end_page
  prove are_joined(all, earlier, placed.positions, first_page)
  prove ends_before(all, placed.end_page)
  joined_lines_fit(all, earlier, placed.positions, first_page, settings, page_height)
  joined_blocks_keep_the_order(all, earlier, placed.positions, first_page, manuscript.passages)
  joined_blocks_stay_whole(
    all, earlier, placed.positions, first_page, manuscript.passages, settings, page_height,
  )
  joined_pages_turn_as_asked(all, earlier, placed, manuscript, page_count, first_page)
  prove follows_the_rules(all, manuscript.passages, settings[..end], page_height)
}
