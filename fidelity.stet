// What it means for a layout to be that of the user's book. Only claims use this module.

part proofs/fidelity

import ./book { Book, block_at, listings_of, running_order }
import ./galley { Galley, is_made_of_spans, reads }
import ./layout { Layout, has_body_from, has_passages_of }
import ./manuscript { Manuscript, are_passages_of, is_first_of_body }
import ./setting { is_galley_of }

// The layout has the book's blocks and contents entries in order, with the author's own words.
pub spec fn has_every_block(layout: Layout, book: Book) -> Bool {
  opaque

  layout.blocks.map(galley => galley.source) == running_order(book)
    and every galley in layout.blocks { is_made_of_spans(galley) and is_from(galley, book) }
}

spec fn is_from(galley: Galley, book: Book) -> Bool {
  if block_at(book, galley.source) is some(block) { return is_galley_of(galley, block) }

  galley.source is :contents(entry)
    and listings_of(book).get(entry) is some(listing)
    and galley.spans.size == 2
    and reads(galley, 0, listing.title.bytes + ['\t'])
}

// The front matter is on the pages with Roman numerals, and the body starts on page 1.
pub spec fn numbers_the_body_apart(layout: Layout) -> Bool {
  opaque

  has_body_from(
    layout,
    layout.blocks.find_where(galley => galley.source is :body(_)) else layout.blocks.size,
  )
}
