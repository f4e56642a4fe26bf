// What the user supplies, and what can be wrong with it.

import ./galley { Source }
import ./wording { Reference }

// 1 is the top level, such as a chapter's.
pub type Level = Int where it >= 1

pub data Listing { title: Text, level: Level = 1 }

// A target gives a name to the place where the next piece begins, and a listing puts that place in
// the contents. Neither prints anything there. A block that has nothing else, and is kept with a
// figure or the start of a chapter, is an anchor. Its targets and listings are where that begins.
pub type Piece = text(Text) | target(Text) | listing(Listing) | reference(Reference)

pub type Start = anywhere | new_page | right_page

// A paragraph, a heading, a figure or anything else that's measured as one. `style` only means
// something to the measuring function. `keep_with_next` gives way where it would split a block that
// has `keep_together` and would fit on a page.
pub data Block {
  pieces: List<Piece>,
  style: Text = "",
  start: Start = :anywhere,
  space_before: Size = 0,
  keep_together: Bool = false,
  keep_with_next: Bool = false,

  // A block that floats is a figure, and any other is text. A figure goes at the foot of the page
  // where it's reached, or else at the top of a later one in its chapter, and the text flows past
  // it. Its own `start`, `keep_together` and `keep_with_next` are ignored.
  floats: Bool = false,

  // If this is set, the contents down to that level are printed after the block. Each entry becomes
  // a block with its title, a tab and its page number, in a style such as "contents 1".
  contents_depth: Level? = none,
}

pub data Book { front: List<Block> = [], body: List<Block> = [] }

pub type PassLimit = Int where it >= 1

// Heights are whole numbers of any unit, such as lines or hundredths of a point.
pub data Options {
  page_height: Size,

  // The most times that the book is paginated. The first pass has a guess for each reference, so a
  // book with any usually needs two or more. It settles in one if every guess is true.
  pass_limit: PassLimit = 50,

  // The fewest lines of a block that may be left at the foot of a page, or carried over to the
  // next, or put beneath a figure with more to follow.
  fewest_lines_at_break: Size = 2,

  // Prints on the front of each sheet only. Every page is then a right-hand one, so none is left
  // blank, and none faces another or is overleaf.
  one_sided: Bool = false,
}

pub type Problem =
  | unknown_target(Source, Text)
  | duplicate_target(Source, Text)
  | bad_lines(Source)
  | taller_than_page(Source)

Problem is Shown {
  fn text(self) -> Text {
    match self {
      :unknown_target(source, name) => "{source} refers to \"{name}\", which isn't a target"
      :duplicate_target(source, name) => "{source} has a second target named \"{name}\""
      :bad_lines(source) =>
        "the lines measured for {source} don't divide up its whole text in order"
      :taller_than_page(source) => "{source} has a line that's taller than page_height"
    }
  }
}

pub spec fn opens_a_chapter(block: Block) -> Bool {
  not block.floats and block.start is not :anywhere
}

// A contents entry isn't one of the book's own blocks.
pub spec fn block_at(book: Book, source: Source) -> Block? {
  match source {
    :front(at) => book.front.get(at)
    :body(at) => book.body.get(at)
    :contents(_) => none
  }
}

// An anchor has only targets and listings, and is kept with a figure, the start of a chapter or
// another anchor. `at` is a position in `order`, which is the book's running order.
pub spec fn is_anchor(book: Book, order: [Source], at: Int) -> Bool {
  if not (0 <= at < order.size - 1) { return false }

  block = block_at(book, order[at]) else return false
  next = block_at(book, order[at + 1]) else return false
  begins_chapter = opens_a_chapter(next) or order[at + 1] == :body(0)

  (every piece in block.pieces { piece is :target(_) | :listing(_) })
    and block.keep_with_next
    and not block.floats
    and block.contents_depth is none
    and (next.floats or begins_chapter or is_anchor(book, order, at + 1))
}

// The first block from this one on that isn't an anchor.
pub spec fn past_anchors(book: Book, order: [Source], at: Int) -> Int {
  if at < order.size and is_anchor(book, order, at) {
    past_anchors(book, order, at + 1)
  } else {
    at
  }
}

pub spec fn listings_of(book: Book) -> [Listing] {
  listings_among(book.front) + listings_among(book.body)
}

pub spec fn listings_among(blocks: [Block]) -> [Listing] {
  blocks.flat_map(block => listed_by(block.pieces))
}

pub spec fn listed_by(pieces: [Piece]) -> [Listing] {
  pieces.flat_map(piece => if piece is :listing(listing) { [listing] } else { [] })
}

// The sources of all that's printed, in order: each block of the front matter and then of the body,
// followed by any contents entries that it asks for.
pub spec fn running_order(book: Book) -> [Source] {
  listings = listings_of(book)
  front_order(book.front, listings) + body_order(book.body, listings)
}

pub spec fn front_order(blocks: [Block], listings: [Listing]) -> [Source] {
  last = Size.of(blocks.size - 1) else return []
  front_order(blocks[..last], listings) + [:front(last)] + entries_after(blocks[last], listings)
}

pub spec fn body_order(blocks: [Block], listings: [Listing]) -> [Source] {
  last = Size.of(blocks.size - 1) else return []
  body_order(blocks[..last], listings) + [:body(last)] + entries_after(blocks[last], listings)
}

pub spec fn entries_after(block: Block, listings: [Listing]) -> [Source] {
  depth = block.contents_depth else return []
  last = Size.of(listings.size - 1) else return []
  earlier = entries_after(block, listings[..last])
  if listings[last].level <= depth { earlier + [:contents(last)] } else { earlier }
}
