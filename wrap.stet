// A plain line breaker, for measuring functions that don't have one of their own.

import ./crlf
import ./galley { Galley, Line }

// Fills each line with as many words as fit. It breaks only after spaces and tabs, and always after
// a newline, so a word that's wider than a line sticks out. Empty text takes one line. "\r\n"
// counts as one "\n".
pub fn wrap(
  galley: Galley,
  line_width: Size,
  line_height: Size,
  width_of: fn(Str) -> Size,
) -> List<Line> {
  var lines = List<Line>(), used = 0, previous = Word {}
  for word in split_into_words(galley, width_of) {
    if previous.ending is :newline or (used > 0 and used + word.width > line_width) {
      lines.push(Line { end: previous.end, height: line_height })
      used = 0
    }

    used += word.width + word.gap
    previous = word
  }

  lines.push(Line { end: previous.end, height: line_height })
  lines
}

type Ink = visible | space | newline

table ink_of(byte: u8) -> Ink {
  ' ' or '\t' => :space
  '\n'        => :newline
  else        => :visible
}

// A word runs on through the spaces after it, whose width is its `gap`. `ending` is the last thing
// that was added to it.
type Word { end: Size = 0, width: Int = 0, gap: Int = 0, ending: Ink = :visible }

fn split_into_words(galley: Galley, width_of: fn(Str) -> Size) -> List<Word> {
  var words: List<Word> = [Word {}]
  for piece, span in galley.spans {
    text = crlf.without_split_return(galley.text_of(piece), galley, piece)
    if span.room_for.is_empty() {
      add_plain(edit words, text, span.start, width_of)
      continue
    }

    middle = unbreakable_middle(text, galley, piece, width_of)
    add_plain(edit words, text[..middle.start], span.start, width_of)
    add(edit words, :visible, middle.width, span.start + middle.end)
    add_plain(edit words, text[middle.end..], span.start + middle.end, width_of)
  }

  words
}

// The bytes of a room's text that are one unbreakable word, and the width to keep for them.
data Middle { start: Size, end: Size, width: Size }

// Only the words in which a room's texts differ need to be unbreakable. The rest wrap as usual.
// `text` is the one that's in the room now.
fn unbreakable_middle(text: Str, galley: Galley, piece: Size, width_of: fn(Str) -> Size) -> Middle {
  require not galley.spans[piece].room_for.is_empty()

  own = crlf.normalized(text)
  others = galley.spans[piece].room_for.map(other => {
    crlf.normalized(crlf.without_split_return(other, galley, piece))
  })

  head = shared_start(own, others)
  rests = others.map(other => copy other[head..])
  tail = shared_end(own[head..], rests)
  widths = rests.map(rest => width_of(rest[..rest.size - tail]))

  Middle {
    start: crlf.original_offset(text, head),
    end: crlf.original_offset(text, own.size - tail),
    width: widths.max() else panic("there's room for some text"),
  }
}

// The size of the words and spaces that all these texts begin with. Each text is left a word of its
// own, so that it ends on the same line as the others would.
fn shared_start(text: Str, others: [Text]) -> Size {
  var size = 0
  for at, byte in text.bytes {
    if others.any(other => other.get(at) != byte) { break }
    if ink_of(byte) is :visible { continue }
    if others.any(other => other[at..].trim().is_empty()) { break }
    size = at + 1
  }

  size
}

// The same, for what they all end with.
fn shared_end(text: Str, others: [Text]) -> Size {
  var size = 0
  for count in 1..=text.size {
    byte = text[text.size - count]
    if others.any(other => other.get(other.size - count) != byte) { break }
    if ink_of(byte) is :visible { continue }
    if others.any(other => other[..other.size - count].trim().is_empty()) { break }
    size = count
  }

  size
}

// Adds a text that begins at this offset in the galley's.
fn add_plain(edit words: List<Word>, text: Str, offset: Size, width_of: fn(Str) -> Size) {
  var start = 0
  while start < text.size {
    if crlf.is_at(text, start) { start += 1 }

    ink = ink_of(text[start])
    var end = start + 1
    while end < text.size
        and ink is not :newline
        and ink_of(text[end]) == ink
        and not crlf.is_at(text, end) {
      end += 1
    }

    add(edit words, ink, if ink is :newline { 0 } else { width_of(text[start..end]) }, offset + end)
    start = end
  }
}

// Adds some text to the last word, or to a new one if that word has ended.
fn add(edit words: List<Word>, ink: Ink, width: Size, end: Size) {
  ending = words[words.size - 1].ending
  if ending is :newline or (ending is :space and ink is :visible) { words.push(Word {}) }

  edit word = words[words.size - 1]
  if ink is :visible { word.width += width } else { word.gap += width }
  word.end = end
  word.ending = ink
}
