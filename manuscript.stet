// A book as one run of blocks, including its contents entries, with each reference linked to its
// target. Nothing here changes from one pass to the next.

import ./book { Block, Book, Listing, Problem }
import ./galley { Source }
import ./wording { Reference }

// A piece of a block. Blocks are counted through the whole book, including its contents entries.
pub data Mark { block: Size, piece: Size }

pub data Link { at: Mark, reference: Reference, target: Mark }

pub data Heading { listing: Listing, at: Mark }

// The block's own links are those from `first_link` up to `end_link`.
pub data Passage { source: Source, block: Block, first_link: Size = 0, end_link: Size = 0 }

pub data Manuscript {
  passages: List<Passage>,
  first_of_body: Size,
  targets: Map<Text, Mark>,
  headings: List<Heading>,
  links: List<Link>,
}

pub fn Manuscript.new(book: Book) -> Manuscript fails Problem {
  listings = listings_in(book.front) + listings_in(book.body)

  var passages = List<Passage>()
  for at, block in book.front { add_block(edit passages, :front(at), block, listings) }

  first_of_body = passages.size
  for at, block in book.body { add_block(edit passages, :body(at), block, listings) }

  targets = targets_in(passages)
  headings = headings_in(passages)
  links = link_references(edit passages, targets, headings)
  Manuscript { passages, first_of_body, targets, headings, links }
}

fn listings_in(blocks: [Block]) -> List<Listing> {
  blocks.flat_map(block => {
    block.pieces.filter_map(piece => if piece is :listing(listing) { listing } else { none })
  })
}

// Adds a block, and then any contents entries that it asks for.
fn add_block(edit passages: List<Passage>, source: Source, block: Block, listings: [Listing]) {
  passages.push(Passage { source, block })

  depth = block.contents_depth else return
  for at, listing in listings {
    if listing.level <= depth {
      passages.push(Passage { source: :contents(at), block: entry_for(listing) })
    }
  }
}

// The reference is linked by the entry's source, so its `target` only serves to identify it in a
// report.
fn entry_for(listing: Listing) -> Block {
  Block {
    pieces: [
      :text("{listing.title}\t"),
      :reference(Reference { target: listing.title, before: "" }),
    ],
    style: "contents {listing.level}",
    keep_together: true,
  }
}

fn headings_in(passages: [Passage]) -> List<Heading> {
  var headings = List<Heading>()
  for block, passage in passages {
    for piece, content in passage.block.pieces {
      if content is :listing(listing) {
        headings.push(Heading { listing, at: Mark { block, piece } })
      }
    }
  }

  headings
}

fn targets_in(passages: [Passage]) -> Map<Text, Mark> fails Problem {
  var targets = Map<Text, Mark>()
  for block, passage in passages {
    for piece, content in passage.block.pieces {
      :target(name) = content else continue
      if targets.has(name) { fail :duplicate_target(passage.source, name) }
      targets[name] = Mark { block, piece }
    }
  }

  targets
}

fn link_references(
  edit passages: [Passage],
  targets: Map<Text, Mark>,
  headings: [Heading],
) -> List<Link> fails Problem {
  var links = List<Link>()
  for block, edit passage in passages {
    passage.first_link = links.size
    for piece, content in passage.block.pieces {
      :reference(reference) = content else continue
      name = reference.target
      target = match passage.source {
        :contents(entry) => headings[entry].at
        :front(_) | :body(_) => targets.get(name) else fail :unknown_target(passage.source, name)
      }

      links.push(Link { at: Mark { block, piece }, reference, target })
    }

    passage.end_link = links.size
  }

  links
}
