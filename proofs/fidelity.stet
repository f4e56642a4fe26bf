// A layout of a book's manuscript is a layout of the book.

part of fidelity

pub proof fn blocks_carry_over(layout: Layout, manuscript: Manuscript, book: Book) {
  require are_passages_of(manuscript.passages, book), has_passages_of(layout, manuscript)
  require is_first_of_body(manuscript.first_of_body, manuscript.passages)

  claim has_every_block(layout, book)
  claim numbers_the_body_apart(layout)

  first = manuscript.first_of_body
  prove (layout.blocks.find_where(galley => galley.source is :body(_)) else layout.blocks.size)
    == first
}

pub proof fn order_chapters_and_whole_blocks_carry_over(
  layout: Layout,
  manuscript: Manuscript,
  book: Book,
  page_height: Int,
) {
  require are_passages_of(manuscript.passages, book), has_passages_of(layout, manuscript)
  require show_order_chapters_and_whole_blocks(layout.pages, manuscript.passages, page_height)

  claim keeps_the_order(layout, book)
  claim keeps_chapters_apart(layout, book)
  claim splits_only_what_it_must(layout, book, page_height)
}

// The manuscript's pieces are the author's, but for the two in each contents entry.
spec fn has_same_pieces(layout: Layout, manuscript: Manuscript, book: Book) -> Bool {
  layout.blocks.size == manuscript.passages.size
    and (every at, galley in layout.blocks { galley.source == manuscript.passages[at].source })
    and every mark: Mark {
      piece = piece_at(manuscript.passages, mark)
      (piece is some(:reference(_))) == is_reference_at(layout, book, mark)
        and if layout.blocks.get(mark.block)?.source is some(:contents(_)) {
          written_at(layout, book, mark) is none and match piece {
            some(:reference(number)) => wording.is_bare_number(number)
            some(:target(_)) | some(:listing(_)) => false
            some(:text(_)) | none => true
          }
        } else {
          written_at(layout, book, mark) == piece
        }
    }
}

proof fn anchors_carry_over(manuscript: Manuscript, book: Book, at: Int) {
  require are_passages_of(manuscript.passages, book)
  require is_first_of_body(manuscript.first_of_body, manuscript.passages)
  require are_leads_of(manuscript.leads_to, manuscript.passages, manuscript.first_of_body)
  require 0 <= at < manuscript.passages.size

  spec order = running_order(book)

  claim is_anchor(book, order, at) == (manuscript.leads_to[at] is not none)
  claim past_anchors(book, order, at) == (manuscript.leads_to[at] else at)

  if at + 1 < manuscript.passages.size { anchors_carry_over(manuscript, book, at + 1) }
}

pub proof fn marks_carry_over(layout: Layout, manuscript: Manuscript, book: Book) {
  require are_passages_of(manuscript.passages, book), has_passages_of(layout, manuscript)
  require has_marks_of(layout, manuscript)
  require is_first_of_body(manuscript.first_of_body, manuscript.passages)
  require are_leads_of(manuscript.leads_to, manuscript.passages, manuscript.first_of_body)
  require are_targets_of(manuscript.targets, manuscript.passages)
  require are_headings_of(manuscript.headings, manuscript.passages)
  require manuscript.headings.map(heading => heading.listing) == listings_of(book)
  require are_links_of(
    manuscript.links, manuscript.passages, manuscript.targets, manuscript.headings,
  )

  claim has_every_target(layout, book)
  claim has_every_listing(layout, book)
  claim has_every_reference(layout, book)

  prove every at, lead in manuscript.leads_to {
    is_anchor(book, running_order(book), at) == (lead is not none)
      and past_anchors(book, running_order(book), at) == (lead else at)
  } by {
    anchors_carry_over(manuscript, book, at)
  }

  prove has_same_pieces(layout, manuscript, book)
  prove every name, mark in manuscript.targets { written_at(layout, book, mark) == :target(name) }
}
