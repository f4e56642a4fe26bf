// What a measuring function is given, and what it returns.

// Where a block came from: a position in the book's front matter or body, or in the contents list.
pub type Source = front(Size) | body(Size) | contents(Size)

Source is Shown {
  fn text(self) -> Text {
    match self {
      :front(at) => "block {at} of the front matter"
      :body(at) => "block {at} of the body"
      :contents(at) => "entry {at} of the contents"
    }
  }
}

// The bytes of a galley's text that came from one piece of its block.
//
// If `room_for` isn't empty, the span is a reference whose choices began to cycle. Measure it as
// one unbreakable word that's as wide as the widest of those texts, which include its own. The
// block's lines are then the same whichever of them is printed. Words and spaces that they all
// begin or end with can wrap as usual, as long as each is left a word in the unbreakable part.
// Its line's height only has to suit the text that's there, since the others are measured too.
pub data Span { start: Size, end: Size, room_for: List<Text> = [] }

// A block with its references filled in, ready to be broken into lines. It has a span for each of
// the block's pieces, in order.
pub data Galley { source: Source, style: Text, text: Text, spans: List<Span> }

pub fn Galley.text_of(self, piece: Size) -> Str { @text[@spans[piece].start..@spans[piece].end] }

// Whether two galleys of a block have the same rooms, and the same text outside them.
pub fn Galley.differs_only_in_rooms(self, other: Galley) -> Bool {
  for piece, span in @spans {
    if span.room_for != other.spans[piece].room_for { return false }
    if span.room_for.is_empty() and @text_of(piece) != other.text_of(piece) { return false }
  }

  true
}

// A line starts where the one before it ends, so it includes the spaces at which it's broken. `end`
// counts bytes of the galley's text. A picture or a rule is a line with no text.
pub data Line { end: Size, height: Size }

// The first and last of a block's lines that a span is on.
pub data Extent { first: Size, last: Size }

// Whether these lines divide up the whole text, in order, without splitting a character.
pub fn divides(lines: [Line], text: Str) -> Bool {
  claim result == is_divided_by(text, lines)
  claim if result {
    are_in_order(lines) and lines[lines.size - 1].end == text.size
  }

  if lines.last()?.end != text.size { return false }

  for at, line in lines {
    if text.slice(start_of_line(lines, at), line.end) is none { return false }
  }

  true
}

pub fn start_of_line(lines: [Line], at: Size) -> Size {
  require at < lines.size

  if at == 0 { 0 } else { lines[at - 1].end }
}

// A reader finds a span where its words are, so this leaves out any spaces at its ends.
pub fn Galley.words_in(self, span: Span) -> Span {
  proved require span.start <= span.end <= @text.size

  claim result == without_outer_spaces(span, @text.bytes)

  own = @text.bytes[span.start..span.end]
  first = own.find_where(byte => not byte.is_space()) else return span
  last = own.find_last_where(byte => not byte.is_space()) else return span
  Span { ..span, start: span.start + first, end: span.start + last + 1 }
}

// A span with no text, such as a target's, goes with what follows it, which may be a picture. At
// the very end of a block, it goes with what it follows.
pub fn extent_of(span: Span, lines: [Line]) -> Extent {
  proved require are_in_order(lines) and span.start <= span.end <= lines[lines.size - 1].end

  claim is_extent_of(span, result, lines)

  // Reserved room counts as a word even while it's empty, or else filling it could move the span.
  is_word = span.start < span.end or not span.room_for.is_empty()
  first = if is_word and span.start < lines[lines.size - 1].end {
    lines.partition_point(line => line.end <= span.start)
  } else {
    line_after(span.start, lines)
  }

  if span.start == span.end { return Extent { first, last: first } }
  Extent { first, last: lines.partition_point(line => line.end < span.end) }
}

// Whether a span with no text could be on this line.
pub fn could_hold(lines: [Line], at: Size, span: Span) -> Bool {
  require at < lines.size and span.start == span.end

  (start, end) = (start_of_line(lines, at), lines[at].end)
  can_end_line = start == end or end == lines[lines.size - 1].end or not span.room_for.is_empty()
  start <= span.start and (span.start < end or (span.start == end and can_end_line))
}

fn line_after(offset: Size, lines: [Line]) -> Size {
  proved require are_in_order(lines) and offset <= lines[lines.size - 1].end

  claim result < lines.size and start_of_line(lines, result) <= offset <= lines[result].end
  claim offset < lines[result].end
    or offset == start_of_line(lines, result)
    or result == lines.size - 1

  reaching = lines.partition_point(line => line.end < offset)
  is_at_break = offset > 0 and lines[reaching].end == offset and reaching + 1 < lines.size
  if is_at_break { reaching + 1 } else { reaching }
}

pub spec fn is_divided_by(text: Str, lines: [Line]) -> Bool {
  are_in_order(lines)
    and lines[lines.size - 1].end == text.size
    and every line in lines { text.is_boundary(line.end) }
}

pub spec fn are_in_order(lines: [Line]) -> Bool {
  lines.size > 0 and every later in 0..lines.size {
    every earlier in 0..later { lines[earlier].end <= lines[later].end }
  }
}

// The text is the spans' bytes, one after another, with nothing else among them.
pub spec fn is_made_of_spans(galley: Galley) -> Bool {
  end_of_first(galley.spans, galley.spans.size) == galley.text.size
    and every piece, span in galley.spans {
      span.start == end_of_first(galley.spans, piece) and span.start <= span.end <= galley.text.size
    }
}

pub spec fn end_of_first(spans: [Span], count: Int) -> Int {
  if 0 < count <= spans.size { spans[count - 1].end } else { 0 }
}

// Whether a piece of the galley reads just like this.
pub spec fn reads(galley: Galley, piece: Int, words: [u8]) -> Bool {
  0 <= piece < galley.spans.size
    and spells(galley.text.bytes, galley.spans[piece].start, galley.spans[piece].end, words)
}

// Whether these words are the bytes of the text from `start` to `end`.
pub spec fn spells(text: [u8], start: Int, end: Int, words: [u8]) -> Bool {
  0 <= start <= end <= text.size and text[start..end] == words
}

// The part of a span from its first word to its last.
pub spec fn without_outer_spaces(span: Span, text: [u8]) -> Span {
  if not (span.start <= span.end <= text.size) { return span }

  own = text[span.start..span.end]
  Span { ..span, start: span.start + start_of_words(own), end: span.start + end_of_words(own) }
}

// A text that has nothing but spaces counts as one word.
pub spec fn start_of_words(text: [u8]) -> Int {
  text.find_where(byte => not byte.is_space()) else 0
}

pub spec fn end_of_words(text: [u8]) -> Int {
  if text.find_last_where(byte => not byte.is_space()) is some(last) { last + 1 } else { text.size }
}

pub spec fn is_extent_of(span: Span, extent: Extent, lines: [Line]) -> Bool {
  extent.first <= extent.last < lines.size
    and begins_in(
      span,
      start_of_line(lines, extent.first),
      lines[extent.first].end,
      lines[lines.size - 1].end,
    )
    and ends_in(span, start_of_line(lines, extent.last), lines[extent.last].end)
    and (span.start < span.end or extent.first == extent.last)
}

// Whether a span begins in the line that has the bytes from `start` to `end`. Only an empty span
// can begin at the line's end, and only if the line has no text, or no text follows, or the span
// has room there.
pub spec fn begins_in(span: Span, start: Int, end: Int, text_size: Int) -> Bool {
  start <= span.start < end
    or (span.start == end
      and span.end == end
      and (start == end or end == text_size or span.room_for.size > 0))
}

pub spec fn ends_in(span: Span, start: Int, end: Int) -> Bool {
  if span.start == span.end { start <= span.end <= end } else { start < span.end <= end }
}
