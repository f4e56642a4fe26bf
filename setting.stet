// One block, with its references filled in and its text broken into lines.

import ./book { Block, Piece, Problem }
import ./choice { Choice }
import ./galley { Extent, Galley, Line, Span }
import ./manuscript { Mark, Passage }

// `extents` says which lines have the words of each of the block's pieces.
pub type Setting {
  pub readonly galley: Galley,
  pub readonly lines: List<Line>,
  pub readonly extents: List<Extent>,
}
  claim @lines.size > 0 and @lines[@lines.size - 1].end == @galley.text.size
  claim galley.is_made_of_spans(@galley)
  claim @extents.size == @galley.spans.size
  claim every piece, span in @galley.spans {
    galley.is_extent_of(
      galley.without_outer_spaces(span, @galley.text.bytes),
      @extents[piece],
      @lines,
    )
  }

// Fills in a block's references, each with its choice's text, unless `instead` has another for
// that piece.
pub fn compose(passage: Passage, choices: [Choice], instead: Map<Size, Text> = Map()) -> Galley {
  require choices.size == passage.block.pieces.count(piece => piece is :reference(_))

  claim galley.is_made_of_spans(result)
  claim result.source == passage.source and is_galley_of(result, passage.block)

  var text = "", spans = List<Span>(), references = 0
  for at, piece in passage.block.pieces {
    start = text.size
    var room_for = List<Text>()
    match piece {
      :text(words) => text.add(words)
      :target(_) | :listing(_) => {}
      :reference(_) => {
        choice = choices[references]
        if instead.get(at) is some(other) { text.add(other) } else { text.add(choice.text) }
        room_for = choice.room_for()
        references += 1
      }
    }

    spans.push(Span { start, end: text.size, room_for })
  }

  Galley { source: passage.source, style: passage.block.style, text, spans }
}

// The lines come from the user's measuring function, so they're checked. They may be of any height,
// since a text that's only being tried mustn't get a book refused for that.
pub fn Setting.new(take measured: Galley, take lines: List<Line>) -> Setting fails Problem {
  proved require galley.is_made_of_spans(measured)

  claim succeeds == galley.is_divided_by((old measured).text, old lines)
  claim if succeeds { result.galley == old measured and result.lines == old lines }

  if not galley.divides(lines, measured.text) { fail :bad_lines(measured.source) }

  extents = measured.spans.map(span => galley.extent_of(measured.words_in(span), lines))
  Setting { galley: measured, lines, extents }
}

pub fn Setting.fits(self, page_height: Size) -> Bool {
  @lines.all(line => line.height <= page_height)
}

// Refuses a setting that's meant for the pages, if no page could hold one of its lines.
pub fn Setting.check_height(self, page_height: Size) fails Problem {
  claim succeeds == every line in @lines { line.height <= page_height }

  if not @fits(page_height) { fail :taller_than_page(@galley.source) }
}

// Puts the pieces that have no text on the lines where another setting of the block has them,
// wherever this one's lines allow that.
pub fn Setting.place_like(edit self, other: Setting) {
  claim @galley == old @galley and @lines == old @lines

  for piece, span in @galley.spans {
    line = other.extents[piece].first
    if span.start == span.end and line < @lines.size and galley.could_hold(@lines, line, span) {
      @extents[piece] = Extent { first: line, last: line }
    }
  }
}

// Makes each line as tall as it was measured with other texts in the block's rooms. Those aren't
// being printed, so a height that no page could hold is passed over.
pub fn Setting.stretch_to(edit self, others: [Line], page_height: Size) {
  claim @galley == old @galley and @lines.size == (old @lines).size
  claim every at, line in @lines {
    before = (old @lines)[at]
    line.end == before.end and before.height <= line.height <= max(before.height, page_height)
  }

  // The lines only correspond if the measuring function has kept the room.
  if others.size != @lines.size { return }

  for at, edit line in @lines {
    if line.height < others[at].height <= page_height { line.height = others[at].height }
  }
}

// Whether the last line has nothing but room that could be left empty, whatever it holds now.
pub fn Setting.ends_in_empty_room(self) -> Bool {
  last = @lines.size - 1
  start = galley.start_of_line(@lines, last)

  var has_room = false
  for piece, span in reverse @galley.spans {
    if span.end < start { break }

    if span.room_for.has("") {
      if @extents[piece].last == last { has_room = true }
    } else if span.end > max(span.start, start) {
      return false
    }
  }

  has_room
}

// Whether either setting of a block would put every line and piece in the same place on the pages.
pub fn Setting.has_shape_of(self, other: Setting) -> Bool {
  @extents == other.extents
    and @lines.map(line => line.height) == other.lines.map(line => line.height)
    and @ends_in_empty_room() == other.ends_in_empty_room()
}

// Puts question marks in place of the pieces at these marks.
pub fn withhold(edit settings: [Setting], marks: Set<Mark>) {
  claim every block, before in old settings { is_masked(settings[block], before, block, marks) }

  for block, edit setting in settings { setting.mask(block, marks) }
}

fn Setting.mask(edit self, block: Size, marks: Set<Mark>) {
  claim is_masked(self, old self, block, marks)

  var text = ""
  for piece, span in @galley.spans {
    invariant text.size == galley.end_of_first(@galley.spans, piece)
    invariant every done in 0..piece {
      galley.spells(
        text.bytes,
        @galley.spans[done].start,
        @galley.spans[done].end,
        shown(@galley, Mark { block, piece: done }, marks),
      )
    }

    if marks.has(Mark { block, piece }) {
      text.add(question_marks_for(@galley, span))
    } else {
      text.add(@galley.text_of(piece))
    }
  }

  @galley.text = text
}

// Each byte becomes one question mark, so the lines still end where they did. Spaces at either end
// are kept, so the marks are on the same lines as the words were.
fn question_marks_for(measured: Galley, span: Span) -> Text {
  proved require span.start <= span.end <= measured.text.size

  claim result.bytes == withheld(measured.text.bytes[span.start..span.end])

  words = measured.words_in(span)
  marks = "?".repeat(words.end - words.start)
  measured.text[span.start..words.start] + marks + measured.text[words.end..span.end]
}

pub spec fn withheld(text: [u8]) -> [u8] {
  opaque

  start = galley.start_of_words(text)
  end = galley.end_of_words(text)
  text[..start] + repeated_byte('?', end - start) + text[end..]
}

pub spec fn has_piece(settings: [Setting], mark: Mark) -> Bool {
  mark.block < settings.size and mark.piece < settings[mark.block].galley.spans.size
}

pub spec fn are_settings_of(settings: [Setting], passages: [Passage]) -> Bool {
  settings.size == passages.size
    and every at, passage in passages { is_setting_of(settings[at], passage) }
}

pub spec fn is_setting_of(setting: Setting, passage: Passage) -> Bool {
  setting.galley.source == passage.source and is_galley_of(setting.galley, passage.block)
}

pub spec fn is_galley_of(set: Galley, block: Block) -> Bool {
  opaque

  set.style == block.style
    and set.spans.size == block.pieces.size
    and every at, piece in block.pieces { has_words_of(piece, set.text.bytes, set.spans[at]) }
}

// A reference's words depend on the pages, so they're left open here.
spec fn has_words_of(piece: Piece, text: [u8], span: Span) -> Bool {
  match piece {
    :text(words) => galley.spells(text, span.start, span.end, words.bytes)
    :target(_) | :listing(_) => span.start == span.end and span.room_for.size == 0
    :reference(_) => true
  }
}

pub spec fn is_masked(after: Setting, before: Setting, block: Size, marks: Set<Mark>) -> Bool {
  after.lines == before.lines
    and after.extents == before.extents
    and after.galley == Galley { ..before.galley, text: after.galley.text }
    and every piece in 0..before.galley.spans.size {
      galley.reads(after.galley, piece, shown(before.galley, Mark { block, piece }, marks))
    }
}

// What a piece is printed as, when those at `marks` are withheld.
spec fn shown(measured: Galley, mark: Mark, marks: Set<Mark>) -> [u8] {
  span = measured.spans.get(mark.piece) else return []
  if not (span.start <= span.end <= measured.text.size) { return [] }
  own = measured.text.bytes[span.start..span.end]
  if marks.has(mark) { withheld(own) } else { own }
}

pub proof fn masking_references_keeps_the_words(
  after: Setting,
  before: Setting,
  passage: Passage,
  block: Size,
  marks: Set<Mark>,
) {
  require is_masked(after, before, block, marks), is_setting_of(before, passage)
  require every mark in marks {
    if mark.block == block { passage.block.pieces.get(mark.piece) is some(:reference(_)) }
  }

  claim is_setting_of(after, passage)
}
