// Makes up books for a line breaker that can end a line anywhere, as one for Japanese does. Many of
// their wordings have no text, so a line may end right after one, or have nothing else on it.
//
// Each target is followed by its name, which is one capital letter, and "@" has a picture before
// it.

import random { Rng }
import settle { Block, Book, Galley, Line, Piece, Reference, Relation, Wording }

const columns = 12
const names = "ABCDEFGHIJKLMNOPQRSTUVWXYZ"
const texts: List<Text> = ["x", "xxx", "xxxx xx", "@"]
const wordings: List<Text> = ["", "", " ", "here", " on the facing page"]

pub fn make(seed: Int) -> Book {
  var rng = random.new(seed)
  paragraphs = rng.between(2, names.size)
  Book { body: List.filled_by(paragraphs, number => paragraph(edit rng, number, paragraphs)) }
}

fn paragraph(edit rng: Rng, number: Int, paragraphs: Int) -> Block {
  var pieces = List<Piece>()
  count = rng.between(1, 6)
  target_at = rng.below(count)
  for at in 0..count {
    if at == target_at {
      pieces.extend([:target(name_of(number)), :text(name_of(number))])
    }

    cited = (number + rng.between(-2, 2)).floor_mod(paragraphs)
    pieces.push(
      if rng.chance(0.5) {
        :text(texts[rng.below(texts.size)])
      } else {
        :reference(reference_to(edit rng, cited))
      }
    )
  }

  Block { pieces, style: if rng.chance(0.2) { "ends with a picture" } else { "" } }
}

fn name_of(number: Int) -> Text { names[number..number + 1] }

fn reference_to(edit rng: Rng, number: Int) -> Reference {
  var alternatives = List<Wording>()
  for when in Relation.all {
    if rng.chance(0.5) {
      alternatives.push(Wording { when, text: wordings[rng.below(wordings.size)] })
    }
  }

  Reference { target: name_of(number), before: " on page ", alternatives }
}

// Something that can't be broken: a byte, or a reference with room.
type Glyph { start: Size, width: Size, has_picture: Bool = false }

pub fn measure(galley: Galley) -> List<Line> {
  var lines = List<Line>(), used = 0
  for glyph in glyphs_of(galley) {
    ending = Line { end: glyph.start, height: 1 }
    if used > 0 and (glyph.has_picture or used + glyph.width > columns) {
      lines.push(ending)
      used = 0
    }

    if glyph.has_picture { lines.push(ending) }
    used += glyph.width
  }

  last = Line { end: galley.text.size, height: 1 }
  lines + List.filled(if galley.style.is_empty() { 1 } else { 2 }, last)
}

fn glyphs_of(galley: Galley) -> List<Glyph> {
  var glyphs = List<Glyph>()
  for span in galley.spans {
    if span.room_for.map(text => text.size).max() is some(width) {
      glyphs.push(Glyph { start: span.start, width })
      continue
    }

    for start in span.start..span.end {
      glyphs.push(Glyph { start, width: 1, has_picture: galley.text[start] == '@' })
    }
  }

  glyphs
}
