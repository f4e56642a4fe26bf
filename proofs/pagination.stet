// A chapter's pages come after all the earlier ones, so what holds of each holds of them together.

part of pagination

// The first few blocks have been placed, on the first `page_count` pages.
spec fn is_sound(
  positions: [List<Position>],
  manuscript: Manuscript,
  settings: [Setting],
  page_count: Int,
  options: Options,
) -> Bool {
  opaque

  if positions.size > settings.size { return false }

  done = settings[..positions.size]
  ends_before(positions, page_count)
    and fits_every_line(positions, done, options.page_height)
    and keeps_order_chapters_and_whole_blocks(
      positions, manuscript.passages, done, options.page_height,
    )
    and turns_pages_as_asked(positions, manuscript, page_count, options.one_sided)
}

spec fn ends_before(positions: [List<Position>], page: Int) -> Bool {
  every own in positions {
    every position in own { position.page < page }
  }
}
