// Lines are printed where the pagination put them, so the pages keep its rules.

part of layout

proof fn the_pages_show_what_was_placed(
  pages: [Page],
  passages: [Passage],
  settings: [Setting],
  placed: Pagination,
) {
  require passages.size == settings.size
  require keeps_order_chapters_and_whole_blocks(
    placed.positions, passages, settings, placed.page_height,
  )
  require printing.list_the_foot_last(pages, placed)
  require every index, page in pages {
    every line in page.lines { printing.was_given(line.block, index, placed) }
  }

  require every block, setting in settings {
    printing.as_measured(printing.lines_of(pages, block)) == setting.lines
  }

  claim show_order_chapters_and_whole_blocks(pages, passages, placed.page_height)

  prove every block, own in placed.positions {
    every earlier in 0..block {
      if chapter.comes_after(own, placed.positions[earlier]) {
        printing.is_printed_before(pages, earlier, block)
      }
    }
  }

  prove every block in 0..settings.size {
    if pagination.turns_the_page_at(placed.positions, block) { printing.turn_before(pages, block) }
  }
}
