// What it means for a layout to be that of the user's book. Only claims use this module.

part proofs/fidelity

import ./book {
  Book, Listing, Piece, block_at, is_anchor, listings_of, opens_a_chapter, past_anchors,
  running_order,
}
import ./galley { Galley, is_made_of_spans, reads }
import ./layout {
  Layout, PlacedReference, begins_on, has_body_from, has_marks_of, has_passages_of,
  show_order_chapters_and_whole_blocks,
}
import ./manuscript {
  Manuscript, Mark, are_headings_of, are_leads_of, are_links_of, are_passages_of, are_targets_of,
  is_first_of_body, piece_at, precedes,
}
import ./printing { first_appears_on, is_printed_before, is_whole_if_it_fits, turn_before }
import ./setting { is_galley_of }
import ./wording

// The layout has the book's blocks and contents entries in order, with the author's own words.
pub spec fn has_every_block(layout: Layout, book: Book) -> Bool {
  opaque

  layout.blocks.map(galley => galley.source) == running_order(book)
    and every galley in layout.blocks { is_made_of_spans(galley) and is_from(galley, book) }
}

spec fn is_from(galley: Galley, book: Book) -> Bool {
  if block_at(book, galley.source) is some(block) { return is_galley_of(galley, block) }

  galley.source is :contents(entry)
    and listings_of(book).get(entry) is some(listing)
    and galley.spans.size == 2
    and reads(galley, 0, listing.title.bytes + ['\t'])
}

// The front matter is on the pages with Roman numerals, and the body starts on page 1.
pub spec fn numbers_the_body_apart(layout: Layout) -> Bool {
  opaque

  has_body_from(
    layout,
    layout.blocks.find_where(galley => galley.source is :body(_)) else layout.blocks.size,
  )
}

// The text is in order, and so are the figures. No figure is printed ahead of the text before it.
pub spec fn keeps_the_order(layout: Layout, book: Book) -> Bool {
  opaque

  every later, galley in layout.blocks {
    every earlier in 0..later {
      may_be_passed = is_figure(layout.blocks[earlier], book) and not is_figure(galley, book)
      may_be_passed or is_printed_before(layout.pages, earlier, later)
    }
  }
}

// Nothing is on the pages of another chapter.
pub spec fn keeps_chapters_apart(layout: Layout, book: Book) -> Bool {
  opaque

  every index, galley in layout.blocks {
    if block_at(book, galley.source) is some(block) and opens_a_chapter(block) {
      turn_before(layout.pages, index)
    }
  }
}

// A figure or a block that's kept together is on one page, if it would fit on one.
pub spec fn splits_only_what_it_must(layout: Layout, book: Book, page_height: Int) -> Bool {
  opaque

  every index, galley in layout.blocks {
    if block_at(book, galley.source) is some(block) and (block.floats or block.keep_together) {
      is_whole_if_it_fits(layout.pages, index, page_height)
    }
  }
}

spec fn is_figure(galley: Galley, book: Book) -> Bool {
  block_at(book, galley.source)?.floats == true
}

// The page to which a target or a listing should send a reader. An anchor's is where its chapter or
// figure begins.
spec fn leads_to(layout: Layout, book: Book, mark: Mark, page: Size) -> Bool {
  order = running_order(book)
  if is_anchor(book, order, mark.block) {
    first_appears_on(layout.pages, past_anchors(book, order, mark.block), page)
  } else {
    begins_on(layout, mark, page)
  }
}

// `targets` has the name of each of the book's targets and no other, with the page that it's on.
// For one in an anchor, that's the page where the anchor's chapter or figure begins.
pub spec fn has_every_target(layout: Layout, book: Book) -> Bool {
  opaque

  (every mark: Mark {
    if written_at(layout, book, mark) is some(:target(name)) {
      layout.targets.get(name) is some(page) and leads_to(layout, book, mark, page)
    }
  })
    and every name, _ in layout.targets {
      any mark: Mark { written_at(layout, book, mark) == :target(name) }
    }
}

// `contents` has each of the book's listings once, in the book's order, and nothing else.
pub spec fn has_every_listing(layout: Layout, book: Book) -> Bool {
  opaque

  layout.contents.size == listings_of(book).size
    and (every index, entry in layout.contents {
      listing = Listing { title: entry.title, level: entry.level }
      listing == listings_of(book)[index]
        and written_at(layout, book, entry.at) == :listing(listing)
        and leads_to(layout, book, entry.at, entry.page)
        and (index == 0 or precedes(layout.contents[index - 1].at, entry.at))
    })
    and every mark: Mark {
      if written_at(layout, book, mark) is some(:listing(_)) {
        any entry in layout.contents { entry.at == mark }
      }
    }
}

// `references` has each of the book's references and each contents entry's number once, in the
// book's order, and nothing else.
pub spec fn has_every_reference(layout: Layout, book: Book) -> Bool {
  opaque

  (every index, placed in layout.references {
    cites_its_own_target(placed, layout, book)
      and (index == 0 or precedes(layout.references[index - 1].at, placed.at))
  })
    and every mark: Mark {
      if is_reference_at(layout, book, mark) {
        any placed in layout.references { placed.at == mark }
      }
    }
}

spec fn cites_its_own_target(placed: PlacedReference, layout: Layout, book: Book) -> Bool {
  if layout.blocks.get(placed.at.block)?.source != placed.source { return false }

  match placed.source {
    :front(_) | :body(_) => written_at(layout, book, placed.at) == :reference(placed.reference)
      and written_at(layout, book, placed.target) == :target(placed.reference.target)
      and layout.targets.get(placed.reference.target) == placed.sightline.target_page
    :contents(index) => layout.contents.get(index) is some(entry)
      and placed.at.piece == 1
      and entry.at == placed.target
      and entry.page == placed.sightline.target_page
      and wording.is_bare_number(placed.reference)
  }
}

spec fn is_reference_at(layout: Layout, book: Book, mark: Mark) -> Bool {
  written_at(layout, book, mark) is some(:reference(_))
    or (layout.blocks.get(mark.block)?.source is some(:contents(_)) and mark.piece == 1)
}

// The piece that the author wrote at a place in the layout.
spec fn written_at(layout: Layout, book: Book, mark: Mark) -> Piece? {
  galley = try layout.blocks.get(mark.block)
  block = try block_at(book, galley.source)
  block.pieces.get(mark.piece)
}
