// A plain line breaker, for measuring functions that don't have one of their own.

import ./galley { Galley, Line }

// Fills each line with as many words as fit. It breaks only after spaces and tabs, and always after
// a newline, so a word that's wider than a line sticks out. Empty text takes one line.
pub fn wrap(
  galley: Galley,
  line_width: Size,
  line_height: Size,
  width_of: fn(Str) -> Size,
) -> List<Line> {
  var lines = List<Line>(), used = 0, previous = Word {}
  for word in words_of(galley, width_of) {
    if previous.ending is :newline or (used > 0 and used + word.width > line_width) {
      lines.push(Line { end: previous.end, height: line_height })
      used = 0
    }

    used += word.width + word.gap
    previous = word
  }

  lines.push(Line { end: previous.end, height: line_height })
  lines
}

type Ink = visible | space | newline

table ink_of(byte: u8) -> Ink {
  ' ' or '\t' => :space
  '\n'        => :newline
  else        => :visible
}

// A word runs on through the spaces after it, whose width is its `gap`. `ending` is the last thing
// that was added to it.
type Word { end: Size = 0, width: Int = 0, gap: Int = 0, ending: Ink = :visible }

fn words_of(galley: Galley, width_of: fn(Str) -> Size) -> List<Word> {
  var words: List<Word> = [Word {}]
  for span in galley.spans {
    if span.room_for.map(text => width_of(text)).max() is some(room) {
      add(edit words, :visible, room, span.end)
      continue
    }

    var start = span.start
    while start < span.end {
      ink = ink_of(galley.text[start])
      var end = start + 1
      while end < span.end and ink is not :newline and ink_of(galley.text[end]) == ink { end += 1 }

      add(edit words, ink, if ink is :newline { 0 } else { width_of(galley.text[start..end]) }, end)
      start = end
    }
  }

  words
}

// Adds some text to the last word, or to a new one if that word has ended.
fn add(edit words: List<Word>, ink: Ink, width: Size, end: Size) {
  ending = words[words.size - 1].ending
  if ending is :newline or (ending is :space and ink is :visible) { words.push(Word {}) }

  edit word = words[words.size - 1]
  if ink is :visible { word.width += width } else { word.gap += width }
  word.end = end
  word.ending = ink
}
