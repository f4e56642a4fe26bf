// A book as one run of blocks, including its contents entries, with each reference linked to its
// target. Nothing here changes from one pass to the next.

import ./book {
  Block, Book, Listing, Piece, Problem, Start, block_at, body_order, entries_after, front_order,
  listed_by, listings_among, listings_of, opens_a_chapter, running_order,
}
import ./galley { Source }
import ./wording { Reference }

// A piece of a block. Blocks are counted through the whole book, including its contents entries.
pub data Mark { block: Size, piece: Size }

pub data Link { at: Mark, reference: Reference, target: Mark }

pub data Heading { listing: Listing, at: Mark }

// The block's own links are those from `first_link` up to `end_link`.
pub data Passage { source: Source, block: Block, first_link: Size = 0, end_link: Size = 0 }

// `leads_to` has an item for each block. An anchor's is the next block that isn't one.
pub data Manuscript {
  passages: List<Passage>,
  first_of_body: Size,
  leads_to: List<Size?>,
  targets: Map<Text, Mark>,
  headings: List<Heading>,
  links: List<Link>,
}

pub fn Manuscript.new(book: Book) -> Manuscript fails Problem {
  claim if succeeds { are_passages_of(result.passages, book) }
  claim if succeeds { is_first_of_body(result.first_of_body, result.passages) }
  claim if succeeds {
    are_leads_of(result.leads_to, result.passages, result.first_of_body)
  }

  claim if succeeds {
    result.headings.map(heading => heading.listing) == listings_of(book)
  }

  claim if succeeds { are_targets_of(result.targets, result.passages) }
  claim if succeeds { are_headings_of(result.headings, result.passages) }
  claim if succeeds {
    are_links_of(result.links, result.passages, result.targets, result.headings)
  }

  listings = listings_in(book.front) + listings_in(book.body)

  var passages = List<Passage>()
  for at, block in book.front {
    invariant sources_of(passages) == front_order(book.front[..at], listings)
    invariant listed_in(passages) == listings_among(book.front[..at])
    invariant every passage in passages {
      comes_from(passage, book) and passage.source is not :body(_)
    }

    add_block(edit passages, :front(at), block, listings)
  }

  first_of_body = passages.size
  for at, block in book.body {
    invariant sources_of(passages)
      == front_order(book.front, listings) + body_order(book.body[..at], listings)
    invariant listed_in(passages) == listings_among(book.front) + listings_among(book.body[..at])
    invariant every passage in passages { comes_from(passage, book) }
    invariant is_first_of_body(first_of_body, passages)
      and (at == 0) == (passages.size == first_of_body)

    add_block(edit passages, :body(at), block, listings)
  }

  targets = targets_in(passages)
  headings = headings_in(passages)
  links = link_references(edit passages, targets, headings)
  var manuscript = Manuscript { passages, first_of_body, leads_to: [], targets, headings, links }
  manuscript.leads_to = follow_anchors(manuscript)
  manuscript
}

// Where a block has to start. A chapter begins at each one that can't start just anywhere, which is
// the first of the body and any text that asks for a page. A figure can't ask for that.
pub fn Manuscript.chapter_start(self, index: Size) -> Start {
  claim result == start_at(self, index)

  if index == @first_of_body { return :right_page }

  block = @passages[index].block
  if block.floats { :anywhere } else { block.start }
}

// Whether a block is an anchor depends on the one after it, so this works from the end.
fn follow_anchors(manuscript: Manuscript) -> List<Size?> {
  claim are_leads_of(result, manuscript.passages, manuscript.first_of_body)

  passages = manuscript.passages
  var leads_to = List<Size?>.filled(passages.size, none)
  for next in reverse 1..passages.size {
    if not could_be_anchor(passages[next - 1].block) { continue }

    if leads_to[next] is some(further) {
      leads_to[next - 1] = further
    } else if passages[next].block.floats or manuscript.chapter_start(next) is not :anywhere {
      leads_to[next - 1] = next
    }
  }

  leads_to
}

fn could_be_anchor(block: Block) -> Bool {
  block.keep_with_next
    and not block.floats
    and block.contents_depth is none
    and block.pieces.all(piece => piece is :target(_) | :listing(_))
}

fn listings_in(blocks: [Block]) -> List<Listing> {
  claim result == listings_among(blocks)

  blocks.flat_map(block => {
    block.pieces.filter_map(piece => if piece is :listing(listing) { listing } else { none })
  })
}

// Adds a block, and then any contents entries that it asks for.
fn add_block(edit passages: List<Passage>, source: Source, block: Block, listings: [Listing]) {
  spec before = old passages

  claim sources_of(passages) == sources_of(before) + [source] + entries_after(block, listings)
  claim listed_in(passages) == listed_in(before) + listed_by(block.pieces)
  claim passages.size > before.size and every at in 0..before.size { passages[at] == before[at] }
  claim passages[before.size].source == source and passages[before.size].block == block
  claim every at in before.size + 1..passages.size { is_entry(passages[at], listings) }

  passages.push(Passage { source, block })

  depth = block.contents_depth else return
  for at, listing in listings {
    if listing.level <= depth {
      passages.push(Passage { source: :contents(at), block: entry_for(listing) })
    }
  }
}

// The reference is linked by the entry's source, so its `target` only serves to identify it in a
// report.
fn entry_for(listing: Listing) -> Block {
  Block {
    pieces: [
      :text("{listing.title}\t"),
      :reference(Reference { target: listing.title, before: "" }),
    ],
    style: "contents {listing.level}",
    keep_together: true,
  }
}

fn headings_in(passages: [Passage]) -> List<Heading> {
  claim are_headings_of(result, passages)
  claim result.map(heading => heading.listing) == listed_in(passages)

  var headings = List<Heading>()
  for block, passage in passages {
    for piece, content in passage.block.pieces {
      if content is :listing(listing) {
        headings.push(Heading { listing, at: Mark { block, piece } })
      }
    }
  }

  headings
}

fn targets_in(passages: [Passage]) -> Map<Text, Mark> fails Problem {
  claim if succeeds { are_targets_of(result, passages) }
  claim fails == repeats_a_name(passages)

  var targets = Map<Text, Mark>()
  for block, passage in passages {
    for piece, content in passage.block.pieces {
      invariant every _, mark in targets { precedes(mark, Mark { block, piece }) }

      :target(name) = content else continue
      if targets.has(name) { fail :duplicate_target(passage.source, name) }
      targets[name] = Mark { block, piece }
    }
  }

  targets
}

fn link_references(
  edit passages: [Passage],
  targets: Map<Text, Mark>,
  headings: [Heading],
) -> List<Link> fails Problem {
  claim have_same_blocks(passages, old passages)
  claim if succeeds { are_links_of(result, old passages, targets, headings) }
  claim fails == any passage in old passages { cites_an_unknown_name(passage, targets) }

  var links = List<Link>()
  for block, edit passage in passages {
    passage.first_link = links.size
    for piece, content in passage.block.pieces {
      :reference(reference) = content else continue
      name = reference.target
      target = match passage.source {
        :contents(entry) => headings[entry].at
        :front(_) | :body(_) => targets.get(name) else fail :unknown_target(passage.source, name)
      }

      links.push(Link { at: Mark { block, piece }, reference, target })
    }

    passage.end_link = links.size
  }

  links
}

pub spec fn precedes(mark: Mark, other: Mark) -> Bool {
  mark.block < other.block or (mark.block == other.block and mark.piece < other.piece)
}

pub spec fn is_at(mark: Mark, block: Int, piece: Int) -> Bool {
  mark.block == block and mark.piece == piece
}

pub spec fn piece_at(passages: [Passage], mark: Mark) -> Piece? {
  if mark.block < passages.size { passages[mark.block].block.pieces.get(mark.piece) } else { none }
}

spec fn have_same_blocks(passages: [Passage], others: [Passage]) -> Bool {
  passages.size == others.size and every at in 0..passages.size {
    passages[at].source == others[at].source and passages[at].block == others[at].block
  }
}

pub spec fn are_targets_of(targets: Map<Text, Mark>, passages: [Passage]) -> Bool {
  (every name, mark in targets { piece_at(passages, mark) == :target(name) })
    and every block, passage in passages {
      every piece, content in passage.block.pieces {
        if content is :target(name) {
          targets.get(name) is some(mark) and is_at(mark, block, piece)
        }
      }
    }
}

spec fn repeats_a_name(passages: [Passage]) -> Bool {
  any mark: Mark {
    piece_at(passages, mark) is some(:target(_)) and any other: Mark {
      other != mark and piece_at(passages, other) == piece_at(passages, mark)
    }
  }
}

spec fn cites_an_unknown_name(passage: Passage, targets: Map<Text, Mark>) -> Bool {
  passage.source is not :contents(_) and any piece in passage.block.pieces {
    piece is :reference(reference) and not targets.has(reference.target)
  }
}

pub spec fn are_headings_of(headings: [Heading], passages: [Passage]) -> Bool {
  (every heading in headings { piece_at(passages, heading.at) == :listing(heading.listing) })
    and (every later in 0..headings.size {
      every earlier in 0..later { precedes(headings[earlier].at, headings[later].at) }
    })
    and every block, passage in passages {
      every piece, content in passage.block.pieces {
        if content is :listing(_) {
          any heading in headings { is_at(heading.at, block, piece) }
        }
      }
    }
}

pub spec fn are_links_of(
  links: [Link],
  passages: [Passage],
  targets: Map<Text, Mark>,
  headings: [Heading],
) -> Bool {
  (every link in links { is_link_of(link, passages, targets, headings) })
    and are_in_reading_order(links)
    and every block, passage in passages {
      every piece, content in passage.block.pieces {
        if content is :reference(_) {
          any link in links { is_at(link.at, block, piece) }
        }
      }
    }
}

pub spec fn are_in_reading_order(links: [Link]) -> Bool {
  every later in 0..links.size {
    every earlier in 0..later { precedes(links[earlier].at, links[later].at) }
  }
}

spec fn is_link_of(
  link: Link,
  passages: [Passage],
  targets: Map<Text, Mark>,
  headings: [Heading],
) -> Bool {
  piece_at(passages, link.at) == :reference(link.reference)
    and match passages[link.at.block].source {
      :contents(entry) => entry < headings.size and link.target == headings[entry].at
      :front(_) | :body(_) => targets.get(link.reference.target) == link.target
    }
}

pub spec fn are_passages_of(passages: [Passage], book: Book) -> Bool {
  opaque

  sources_of(passages) == running_order(book)
    and every passage in passages { comes_from(passage, book) }
}

pub spec fn is_first_of_body(first: Int, passages: [Passage]) -> Bool {
  first <= passages.size and every index, passage in passages {
    match passage.source {
      :front(_) => index < first
      :body(at) => if at == 0 { index == first } else { index > first }
      :contents(_) => index != first
    }
  }
}

pub spec fn start_at(manuscript: Manuscript, block: Int) -> Start {
  if block == manuscript.first_of_body { return :right_page }

  passage = manuscript.passages.get(block) else return :anywhere
  if opens_a_chapter(passage.block) { passage.block.start } else { :anywhere }
}

// A block that could be an anchor leads where the next one does, or else to that one if it's a
// figure or begins a chapter.
pub spec fn are_leads_of(leads_to: [Size?], passages: [Passage], first_of_body: Int) -> Bool {
  leads_to.size == passages.size and every at, lead in leads_to {
    next = at + 1
    if next == passages.size or not could_be_anchor(passages[at].block) {
      lead is none
    } else if leads_to[next] is some(further) {
      lead == further
    } else if passages[next].block.floats
        or opens_a_chapter(passages[next].block)
        or next == first_of_body {
      lead is some(block) and block == next
    } else {
      lead is none
    }
  }
}

pub spec fn sources_of(passages: [Passage]) -> [Source] { passages.map(passage => passage.source) }

spec fn listed_in(passages: [Passage]) -> [Listing] {
  passages.flat_map(passage => listed_by(passage.block.pieces))
}

spec fn comes_from(passage: Passage, book: Book) -> Bool {
  block_at(book, passage.source) == passage.block or is_entry(passage, listings_of(book))
}

// A contents entry is its listing's title, a tab and a bare page number. It's never a figure, and
// never begins a chapter.
spec fn is_entry(passage: Passage, listings: [Listing]) -> Bool {
  passage.source is :contents(at)
    and at < listings.size
    and passage.block.pieces is [:text(words), :reference(reference)]
    and words == listings[at].title + "\t"
    and wording.is_bare_number(reference)
    and not passage.block.floats
    and passage.block.start is :anywhere
}
