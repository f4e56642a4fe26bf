// Gives a made-up book pictures, lines of different heights, and every rule about breaks.
//
// A block's style describes its first few lines. A digit is the height of a line of text, and "p"
// is a picture, so "p21" is a picture, a line that's two units tall, and then lines of one.

import random { Rng }
import settle { Block, Book, Galley, Line }
import ./books

pub const tallest_line = 3

pub fn illustrate(seed: Int, book: Book) -> Book {
  var rng = random.new(seed)
  Book {
    front: book.front.map(block => restyled(edit rng, block)),
    body: book.body.map(block => restyled(edit rng, block)),
  }
}

fn restyled(edit rng: Rng, block: Block) -> Block {
  var style = ""
  for _ in 0..rng.below(9) {
    style.add(if rng.chance(0.35) { "p" } else { "{rng.between(0, tallest_line)}" })
  }

  Block {
    ..block,
    style,
    start: if rng.chance(0.05) { :new_page } else { block.start },
    space_before: rng.below(3),
    keep_with_next: block.keep_with_next or rng.chance(0.15),
  }
}

pub fn measure(galley: Galley) -> List<Line> {
  var lines = books.measure(galley, 30)

  // Each contents entry has a rule under it, so that it could be split.
  if galley.source is :contents(_) { return lines + [Line { end: galley.text.size, height: 1 }] }

  for at, letter in galley.style.bytes {
    if letter == 'p' and at <= lines.size {
      lines.insert(at, Line { end: lines[..at].last()?.end else 0, height: tallest_line })
    } else if letter.to_digit(10) is some(height) and at < lines.size {
      lines[at].height = height
    }
  }

  lines
}
