// Small books for example tests, in lines of 40 characters that are each one unit tall.

import settle { Block, Book, Galley, Layout, Line, Options }

pub fn measure(galley: Galley) -> List<Line> {
  settle.wrap(galley, 40, 1, words => words.char_count())
}

pub fn settled(book: Book, options: Options = Options { page_height: 10 }) -> Layout {
  :settled(layout) = settle.lay_out(book, options, measure) else panic("the book didn't settle")
  layout
}

// A block of lines such as A1, A2 and A3.
pub fn text(name: Str, lines: Size) -> Block {
  Block { pieces: [:text(List.filled_by(lines, at => "{name}{at + 1}").join("\n"))] }
}

pub fn figure(name: Str, lines: Size) -> Block { Block { ..text(name, lines), floats: true } }

// The lines of each page, with a bar between them.
pub fn printed(layout: Layout) -> List<Text> {
  layout.pages.map(page => page.lines.map(line => line.text.trim_suffix("\n")).join("|"))
}

// Lines such as P3|P4|P5.
pub fn run(name: Str, first: Size, last: Size) -> Text {
  List.filled_by(last - first + 1, at => "{name}{first + at}").join("|")
}

// The same galley with other words in one of its pieces.
pub fn with_text(take galley: Galley, piece: Size, words: Str) -> Galley {
  (start, end) = (galley.spans[piece].start, galley.spans[piece].end)
  galley.text = galley.text[..start] + words + galley.text[end..]
  galley.spans[piece].end = start + words.size
  for edit later in galley.spans[piece + 1..] {
    later.start += words.size - (end - start)
    later.end += words.size - (end - start)
  }

  galley
}
