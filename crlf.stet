// How the line breaker takes "\r\n" as one newline.
//
// It can't just replace them all before it starts, since its lines have to end at bytes of the
// text that it was given. So there are three cases.
// - Plain text is most of a book, and is read where it is, with no copy. `is_at` finds each "\r\n".
// - A room's texts are compared byte by byte, and may write the same newline differently. So those
//   are `normalized`, and `original_offset` leads back to the text that's printed.
// - Both of those see one piece at a time, and the two bytes may be in different pieces. So each
//   text first goes through `without_split_return`, which looks ahead.

import ./galley { Galley }

pub fn is_at(text: Str, at: Size) -> Bool { text[at] == '\r' and text.get(at + 1) == '\n' }

pub fn normalized(text: Str) -> Text { text.replace("\r\n", "\n") }

// Where the first `count` bytes of `normalized(text)` end in the text itself.
pub fn original_offset(text: Str, count: Size) -> Size {
  var offset = 0
  for _ in 0..count {
    offset += if is_at(text, offset) { 2 } else { 1 }
  }

  offset
}

// Drops a "\r" from the end of one of a piece's texts, if a later piece has its "\n". A reference
// with room only counts if each of its texts has that, or else its choice could move the lines.
pub fn without_split_return(text: Str, galley: Galley, piece: Size) -> Str {
  trimmed = text.strip_suffix("\r") else return text
  for next in piece + 1..galley.spans.size {
    texts = galley.spans[next].room_for
    if texts.is_empty() and galley.text_of(next).is_empty() { continue }

    has_newline =
      galley.text_of(next).starts_with("\n") and texts.all(other => other.starts_with("\n"))
    return if has_newline { trimmed } else { text }
  }

  text
}
