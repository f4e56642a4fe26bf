// Makes up books whose blocks crowd each other, since most are kept together or with the next.

import random { Rng }
import settle { Block, Book, Galley, Line, Options }
import ./books
import ./plain { words, wrapped }
import ./samples { Sample }

// A block's style has the heights of its first few lines, and the rest are one unit tall.
pub fn measure(galley: Galley) -> List<Line> {
  var lines = wrapped(galley, 30)
  for at, height in galley.style.words().list() {
    lines[at].height = height.to_int() else panic("a style is a list of heights")
  }

  lines
}

// Its groups of kept lines often run over several pages.
pub fn sample(seed: Int) -> Sample {
  var rng = random.new(seed)
  Sample {
    book: Book { body: List.filled_by(20, _ => crowded_block(edit rng)) },
    options: Options { page_height: rng.between(3, 12), fewest_lines_at_break: rng.below(4) },
    measure,
  }
}

fn crowded_block(edit rng: Rng) -> Block {
  heights = List.filled_by(rng.between(1, 5), _ => "{rng.below(4)}")
  Block {
    ..words("x\n".repeat(heights.size)),
    style: heights.join(" "),
    start: if rng.chance(0.05) { :new_page } else { :anywhere },
    space_before: rng.below(3),
    keep_together: rng.chance(0.6),
    keep_with_next: rng.chance(0.7),
  }
}

pub fn with_figures(seed: Int) -> Sample {
  var made = sample(seed)
  made.book = books.with_figures(seed + 1, made.book, 0.3)
  made
}

// Most of the blocks that don't float become long paragraphs, for the figures to interrupt.
pub fn with_interrupted_paragraphs(seed: Int) -> Sample {
  var made = with_figures(seed)
  for at, edit block in made.book.body {
    if not block.floats and not block.keep_together and at % 4 > 0 {
      block.pieces.push(:text("x\n".repeat(at)))
    }
  }

  made
}
