// What the tests share: small blocks, a plain way to lay them out, and ways to read the pages.

import settle { Block, Book, Galley, Layout, Line, Options, Reference, Wording }

pub const ten_lines = Options { page_height: 10 }

// Lines of this many characters, which are each one unit tall.
pub fn wrapped(galley: Galley, columns: Size) -> List<Line> {
  settle.wrap(galley, columns, 1, part => part.char_count())
}

pub fn measure(galley: Galley) -> List<Line> { wrapped(galley, 40) }

pub fn settled(
  book: Book,
  options: Options = ten_lines,
  lines_for: fn(Galley) -> List<Line> = measure,
) -> Layout {
  :settled(layout) = settle.lay_out(book, options, lines_for) else panic("the book didn't settle")
  layout
}

pub fn words(content: Str) -> Block { Block { pieces: [:text(content)] } }

// A block of lines such as A1, A2 and A3, with a target of its name at the start.
pub fn text(name: Str, lines: Size) -> Block {
  Block { pieces: [:target(name), :text(List.filled_by(lines, at => "{name}{at + 1}").join("\n"))] }
}

pub fn figure(name: Str, lines: Size) -> Block { Block { ..text(name, lines), floats: true } }

// The same block, with a space and a reference at its end.
pub fn citing(take block: Block, target: Str, take alternatives: List<Wording> = []) -> Block {
  block.pieces.extend([:text(" "), :reference(Reference { target, alternatives })])
  block
}

pub fn wordings(layout: Layout) -> List<Text> { layout.references.map(each => each.text) }

// The lines of each page, with a bar between them.
pub fn printed(layout: Layout) -> List<Text> {
  layout.pages.map(page => page.lines.map(line => line.text.trim_suffix("\n")).join("|"))
}

// Lines such as P3|P4|P5.
pub fn run(name: Str, first: Size, last: Size) -> Text {
  List.filled_by(last - first + 1, at => "{name}{first + at}").join("|")
}

// Each page's label, and then a word for each unit of its height down to its last line. That's the
// first word of the line that's there, or else ".".
pub fn outline(layout: Layout) -> List<Text> {
  layout.pages.map(page => {
    var rows = List<Text>()
    for line in page.lines {
      expect line.top >= rows.size
      rows.grow_to(line.top, ".")
      rows.push(line.text.trim_end().cut(' ').0)
    }

    "{page.label}: {rows.join(" ")}"
  })
}

// The same galley with other words in one of its pieces.
pub fn with_text(take galley: Galley, piece: Size, other: Str) -> Galley {
  (start, end) = (galley.spans[piece].start, galley.spans[piece].end)
  galley.text = galley.text[..start] + other + galley.text[end..]
  galley.spans[piece].end = start + other.size
  for edit later in galley.spans[piece + 1..] {
    later.start += other.size - (end - start)
    later.end += other.size - (end - start)
  }

  galley
}
