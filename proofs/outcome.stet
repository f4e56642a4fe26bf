// Masking a reference moves nothing, so a draft's other references stay right.

part of outcome

// `wanted` has the right text for each link, and `wrong` has just those that were set with another.
spec fn are_the_wrong_links(
  wrong: [Size],
  wanted: [Text],
  manuscript: Manuscript,
  settings: [Setting],
  pagination: Pagination,
) -> Bool {
  wanted.size == manuscript.links.size
    and (every index in wrong { index < manuscript.links.size })
    and every index, link in manuscript.links {
      has_piece(settings, link.at)
        and wrong.has(index) != says(settings, link.at, wanted[index])
        and wanted[index].bytes == wording.right_text(
          link.reference,
          sightline_of(pagination, link, manuscript, settings),
          pagination.front_pages,
          pagination.one_sided,
        )
    }
}

spec fn are_masked(masked: [Setting], measured: [Setting], marks: Set<Mark>) -> Bool {
  masked.size == measured.size
    and every block, before in measured { is_masked(masked[block], before, block, marks) }
}

proof fn masking_keeps_the_pages(
  masked: [Setting],
  measured: [Setting],
  marks: Set<Mark>,
  manuscript: Manuscript,
  pagination: Pagination,
) {
  require are_masked(masked, measured, marks), is_pagination_of(pagination, manuscript, measured)
  require every mark in marks { piece_at(manuscript.passages, mark) is some(:reference(_)) }

  claim is_pagination_of(pagination, manuscript, masked)

  prove every block, passage in manuscript.passages { is_setting_of(masked[block], passage) } by {
    setting.masking_references_keeps_the_words(
      masked[block],
      measured[block],
      passage,
      block,
      marks,
    )
  }
}

proof fn the_draft_is_honest(
  draft: Layout,
  unsettled: [Unsettled],
  masked: [Setting],
  measured: [Setting],
  marks: Set<Mark>,
  wrong: [Size],
  wanted: [Text],
  manuscript: Manuscript,
  pagination: Pagination,
) {
  require are_the_wrong_links(wrong, wanted, manuscript, measured, pagination)
  require are_masked(masked, measured, marks)
  require every index, link in manuscript.links { marks.has(link.at) == wrong.has(index) }
  require layout.are_references_of(draft.references, manuscript, masked, pagination)
  require unsettled.size == wrong.size and every at, each in unsettled {
    link = manuscript.links[wrong[at]]
    each.source == measured[link.at.block].galley.source
      and each.piece == link.at.piece
      and each.target == link.reference.target
      and says(measured, link.at, each.measured)
      and each.wanted == wanted[wrong[at]]
  }

  claim every index, placed in draft.references {
    wrong.has(index) or is_right(placed.text, placed, pagination.front_pages, pagination.one_sided)
  }

  claim every at, index in wrong {
    reports(unsettled[at], draft.references[index], pagination.front_pages, pagination.one_sided)
  }

  prove every link in manuscript.links {
    sightline_of(pagination, link, manuscript, masked)
      == sightline_of(pagination, link, manuscript, measured)
  }

  prove every index, placed in draft.references { wrong.has(index) or placed.text == wanted[index] }
}
