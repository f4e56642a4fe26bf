// A plain line breaker, for measuring functions that don't have one of their own.

import ./galley { Galley, Line }

// Fills each line with as many words as fit. It breaks only after spaces and tabs, and always after
// a newline, so a word that's wider than a line sticks out. Empty text takes one line.
pub fn wrap(
  galley: Galley,
  line_width: Size,
  line_height: Size,
  width_of: fn(Str) -> Size,
) -> List<Line> {
  var lines = List<Line>(), used = 0, previous = Word {}
  for word in words_of(galley, width_of) {
    if previous.ending is :newline or (used > 0 and used + word.width > line_width) {
      lines.push(Line { end: previous.end, height: line_height })
      used = 0
    }

    used += word.width + word.gap
    previous = word
  }

  lines.push(Line { end: previous.end, height: line_height })
  lines
}

type Ink = visible | space | newline

table ink_of(byte: u8) -> Ink {
  ' ' or '\t' => :space
  '\n'        => :newline
  else        => :visible
}

// A word runs on through the spaces after it, whose width is its `gap`. `ending` is the last thing
// that was added to it.
type Word { end: Size = 0, width: Int = 0, gap: Int = 0, ending: Ink = :visible }

fn words_of(galley: Galley, width_of: fn(Str) -> Size) -> List<Word> {
  var words: List<Word> = [Word {}]
  for piece, span in galley.spans {
    if span.room_for.is_empty() {
      add_plain(edit words, galley.text, span.start, span.end, width_of)
      continue
    }

    // Only the words that differ need to be one unbreakable word. The rest wrap as usual.
    text = galley.text_of(piece)
    head = shared_start(text, span.room_for)
    rests = span.room_for.map(other => copy other[head..])
    tail = shared_end(text[head..], rests)
    widths = rests.map(rest => width_of(rest[..rest.size - tail]))
    room = widths.max() else panic("there's room for some text")

    add_plain(edit words, galley.text, span.start, span.start + head, width_of)
    add(edit words, :visible, room, span.end - tail)
    add_plain(edit words, galley.text, span.end - tail, span.end, width_of)
  }

  words
}

// The size of the words and spaces that all these texts begin with. Each text is left a word of its
// own, so that it ends on the same line as the others would.
fn shared_start(text: Str, others: [Text]) -> Size {
  var size = 0
  for at, byte in text.bytes {
    if others.any(other => other.get(at) != byte) { break }
    if ink_of(byte) is :visible { continue }
    if others.any(other => other[at..].trim().is_empty()) { break }
    size = at + 1
  }

  size
}

// The same, for what they all end with.
fn shared_end(text: Str, others: [Text]) -> Size {
  var size = 0
  for count in 1..=text.size {
    byte = text[text.size - count]
    if others.any(other => other.get(other.size - count) != byte) { break }
    if ink_of(byte) is :visible { continue }
    if others.any(other => other[..other.size - count].trim().is_empty()) { break }
    size = count
  }

  size
}

// Adds the bytes of the text from `first` up to `limit`.
fn add_plain(
  edit words: List<Word>,
  text: Str,
  first: Size,
  limit: Size,
  width_of: fn(Str) -> Size,
) {
  var start = first
  while start < limit {
    ink = ink_of(text[start])
    var end = start + 1
    while end < limit and ink is not :newline and ink_of(text[end]) == ink { end += 1 }

    add(edit words, ink, if ink is :newline { 0 } else { width_of(text[start..end]) }, end)
    start = end
  }
}

// Adds some text to the last word, or to a new one if that word has ended.
fn add(edit words: List<Word>, ink: Ink, width: Size, end: Size) {
  ending = words[words.size - 1].ending
  if ending is :newline or (ending is :space and ink is :visible) { words.push(Word {}) }

  edit word = words[words.size - 1]
  if ink is :visible { word.width += width } else { word.gap += width }
  word.end = end
  word.ending = ink
}
