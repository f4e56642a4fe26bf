// A layout of a book's manuscript is a layout of the book.

part of fidelity

pub proof fn blocks_carry_over(layout: Layout, manuscript: Manuscript, book: Book) {
  require are_passages_of(manuscript.passages, book), has_passages_of(layout, manuscript)
  require is_first_of_body(manuscript.first_of_body, manuscript.passages)

  claim has_every_block(layout, book)
  claim numbers_the_body_apart(layout)

  first = manuscript.first_of_body
  prove layout.blocks.size == manuscript.passages.size
  prove every at in 0..first { layout.blocks[at].source is not :body(_) }
  prove if first < layout.blocks.size { layout.blocks[first].source is :body(_) }
  prove (layout.blocks.find_where(galley => galley.source is :body(_)) else layout.blocks.size)
    == first
}
