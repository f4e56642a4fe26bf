// Makes up books whose printed pages can be checked without any help from the package.
//
// Each paragraph has a target, which is followed by its name, as in "[7]". A reference to it reads
// like "(7 on page 3)", and a heading like "#7", which is also its title in the contents.

import random { Rng }
import settle { Block, Book, Galley, Line, Listing, Piece, Reference, Wording }

pub data Plan { paragraphs: Size, longest_paragraph: Int, has_chapters: Bool }

pub fn make(seed: Int, plan: Plan) -> Book {
  var rng = random.new(seed)
  var book = Book { front: [Block { pieces: [:text("Contents")], contents_depth: 2 }] }
  front_paragraphs = rng.below(plan.paragraphs / 5 + 1)
  for number in 0..plan.paragraphs {
    edit matter = if number < front_paragraphs { book.front } else { book.body }
    if rng.chance(0.1) { matter.push(heading(edit rng, number, plan)) }
    matter.push(paragraph(edit rng, number, plan))
  }

  book
}

fn heading(edit rng: Rng, number: Size, plan: Plan) -> Block {
  title = "#{number}"
  Block {
    pieces: [:listing(Listing { title, level: rng.between(1, 2) }), :text(title)],
    start: if plan.has_chapters and rng.chance(0.1) { :right_page } else { :anywhere },
    space_before: 1,
    keep_with_next: true,
  }
}

fn paragraph(edit rng: Rng, number: Size, plan: Plan) -> Block {
  var pieces = List<Piece>()
  word_count = rng.between(1, plan.longest_paragraph)
  target_at = rng.below(word_count)
  for at in 0..word_count {
    if at == target_at { pieces.extend([:target("{number}"), :text("[{number}] ")]) }
    letter = if rng.chance(0.5) { "é" } else { "m" }
    pieces.push(:text("{letter.repeat(rng.between(1, 8))} "))

    // Most references are to something near, where the wording is likeliest to change.
    if rng.below(plan.longest_paragraph) < 2 {
      near = (number + rng.between(-12, 12)).floor_mod(plan.paragraphs)
      cited = if rng.chance(0.8) { near } else { rng.below(plan.paragraphs) }

      // The space before a reference may belong to the text, or to each of its wordings.
      (outer, inner) = if at % 2 == 0 { (" ", "") } else { ("", " ") }
      pieces.extend([:text("({cited}{outer}"), :reference(reference_to(cited, inner)), :text(") ")])
    }
  }

  Block { pieces, keep_together: rng.chance(0.1) }
}

fn reference_to(number: Int, space: Str) -> Reference {
  Reference {
    target: "{number}",
    before: "{space}on page ",
    alternatives: [
      Wording { when: :same_page, text: "{space}here" },
      Wording { when: :facing_page, text: "{space}on the facing page" },
      Wording { when: :overleaf, text: "{space}overleaf" },
      Wording { when: :previous_page, text: "{space}on the page before this one" },
    ],
  }
}

// Makes about this share of a book's blocks float.
pub fn with_figures(seed: Int, take book: Book, share: F64) -> Book {
  var rng = random.new(seed)
  for edit block in book.front { block.floats = rng.chance(share) }
  for edit block in book.body { block.floats = rng.chance(share) }
  book
}

// Moves the target or the listing that begins each figure and chapter to an anchor before it, as in
// imported text. Some are followed by a second anchor.
pub fn with_anchors(book: Book) -> Book {
  var anchored = Book {}
  for at, block in book.front + book.body {
    var blocks: List<Block> = [block]
    is_opening = block.floats or block.start is not :anywhere or at == book.front.size
    if is_opening and block.pieces[0] is :target(_) | :listing(_) {
      if at % 3 == 0 { blocks.insert(0, anchor(:target("spare {at}"))) }
      moved = blocks[blocks.size - 1].pieces.remove(0)
      blocks.insert(0, anchor(moved))
    }

    // The anchors of the body's first block end the front matter.
    if at == book.front.size { anchored.body = blocks.split_off(blocks.size - 1) }
    edit matter = if at <= book.front.size { anchored.front } else { anchored.body }
    matter.append(blocks)
  }

  anchored
}

fn anchor(take piece: Piece) -> Block { Block { pieces: [piece], keep_with_next: true } }

// The letters aren't all as wide as each other, and a line has room for about `columns` of them.
pub fn measure(galley: Galley, columns: Size) -> List<Line> {
  settle.wrap(
    galley,
    columns * 2,
    1,
    text => text.char_count() * 2 + text.count("m") - text.count("i"),
  )
}
