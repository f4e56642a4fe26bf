// One block, with its references filled in and its text broken into lines.

import ./book { Problem }
import ./choice { Choice }
import ./galley { Extent, Galley, Line, Span }
import ./manuscript { Passage }

// `extents` says which lines each of the block's pieces is on.
pub type Setting {
  pub readonly galley: Galley,
  pub readonly lines: List<Line>,
  pub readonly extents: List<Extent>,
}
  claim @lines.size > 0 and @lines[@lines.size - 1].end == @galley.text.size
  claim @extents.size == @galley.spans.size
  claim every piece, span in @galley.spans { galley.is_extent_of(span, @extents[piece], @lines) }

pub fn compose(passage: Passage, choices: [Choice]) -> Galley {
  require choices.size == passage.block.pieces.count(piece => piece is :reference(_))

  claim galley.has_spans_in_text(result)

  var text = "", spans = List<Span>(), references = 0
  for piece in passage.block.pieces {
    start = text.size
    var room_for = List<Text>()
    match piece {
      :text(words) => text.add(words)
      :target(_) | :listing(_) => {}
      :reference(_) => {
        text.add(choices[references].text)
        room_for = choices[references].room_for()
        references += 1
      }
    }

    spans.push(Span { start, end: text.size, room_for })
  }

  Galley { source: passage.source, style: passage.block.style, text, spans }
}

// The lines come from the user's measuring function, so they're checked.
pub fn Setting.new(take measured: Galley, take lines: List<Line>, page_height: Size) -> Setting
    fails Problem {
  proved require galley.has_spans_in_text(measured)

  if not galley.divides(lines, measured.text) { fail :bad_lines(measured.source) }
  if lines.any(line => line.height > page_height) { fail :taller_than_page(measured.source) }

  extents = measured.spans.map(span => galley.extent_of(span, lines))
  Setting { galley: measured, lines, extents }
}

// Whether either setting of a block would put every line and piece in the same place on the pages.
pub fn Setting.has_shape_of(self, other: Setting) -> Bool {
  @extents == other.extents
    and @lines.map(line => line.height) == other.lines.map(line => line.height)
}
