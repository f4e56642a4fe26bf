// References whose wordings differ in height.

import settle { Block, Book, Galley, Layout, Line, Options, Reference, Wording }
import ./plain { printed }

// A line is 12 tall, and 2 more if a letter goes below the baseline.
fn with_descenders(galley: Galley) -> List<Line> {
  var lines = plain.measure(galley), start = 0
  for edit line in lines {
    has_descender = galley.text[start..line.end].bytes.any(byte => "gjpqy".has(byte))
    line.height = if has_descender { 14 } else { 12 }
    start = line.end
  }

  lines
}

fn heights_in(layout: Layout) -> List<Size> {
  layout.pages.flat_map(page => page.lines.map(line => line.height))
}

const see_chart = Reference {
  target: "chart",
  before: "on page ",
  alternatives: [Wording { when: :overleaf, text: "overleaf" }],
}

const chart = Block { pieces: [:target("chart"), :text("Chart")] }

// "On page 1" pushes the chart overleaf, and "overleaf" brings it back.
test "a reference settles though its wording changes its line's height" {
  book = Book { body: [Block { pieces: [:text("See the chart "), :reference(see_chart)] }, chart] }
  outcome = settle.lay_out(book, Options { page_height: 25 }, with_descenders)
  :settled(layout) = outcome else panic("the book didn't settle")
  expect printed(layout) == ["See the chart overleaf", "Chart"]
  expect heights_in(layout) == [14, 12]
}
