// References whose wordings differ in height.

import settle { Block, Book, Galley, Layout, Line, Options, Piece, Reference, Wording }
import ./books { Plan }
import ./plain { printed, settled, with_text }
import ./proofreader

// A line is 12 tall, 2 more if it has one of the `deep` letters, and 3 more for a `high` one.
data Font { deep: Text, high: Text = "" }

fn Font.measure(self, galley: Galley) -> List<Line> {
  var lines = plain.measure(galley), start = 0
  for edit line in lines {
    letters = galley.text[start..line.end].bytes
    line.height = 12
    if letters.any(letter => @deep.has(letter)) { line.height += 2 }
    if letters.any(letter => @high.has(letter)) { line.height += 3 }
    start = line.end
  }

  lines
}

const descenders = Font { deep: "gjpqy" }

fn heights_in(layout: Layout) -> List<Size> {
  layout.pages.flat_map(page => page.lines.map(line => line.height))
}

const see_chart = Reference {
  target: "chart",
  before: "on page ",
  alternatives: [Wording { when: :overleaf, text: "overleaf" }],
}

const chart = Block { pieces: [:target("chart"), :text("Chart")] }

// "On page 1" pushes the chart overleaf, and "overleaf" brings it back.
test "a reference settles though its wording changes its line's height" {
  book = Book { body: [Block { pieces: [:text("See the chart "), :reference(see_chart)] }, chart] }
  layout = settled(book, Options { page_height: 25 }, galley => descenders.measure(galley))
  expect printed(layout) == ["See the chart overleaf", "Chart"]
  expect heights_in(layout) == [14, 12]
}

// Once there's room, "on page 1" is only measured to find how tall it is.
test "only the heights are read from the lines for a room's other text" {
  book = Book { body: [Block { pieces: [:text("See the chart "), :reference(see_chart)] }, chart] }
  outcome = settle.lay_out(book, Options { page_height: 25 }, galley => {
    var lines = descenders.measure(galley)
    if galley.spans[1].room_for.size > 0 and galley.text.contains("page") { lines[0].end = 0 }
    lines
  })

  expect outcome is :settled(layout) and heights_in(layout) == [14, 12]
}

const fonts: List<Font> = [
  descenders,
  Font { deep: "1357" },
  Font { deep: "gjpqy", high: "fl" },
  Font { deep: "147", high: "r258" },
]

fn made_up(seed: Int, font: Font) -> Layout {
  plan = Plan { paragraphs: 60, longest_paragraph: 3 + seed % 12, has_chapters: seed % 2 == 0 }
  book = books.with_figures(seed, books.make(seed, plan), 0.1)
  settled(book, Options { page_height: 25 + seed % 47 }, galley => font.measure(galley))
}

test "a book settles whichever letters are tall, and a proofreader finds nothing wrong" {
  expect proofreader.mistakes(made_up(each(0..150), fonts[each(0..fonts.size)]).pages) == []
}

// The tallest that each line of a block is, as it's printed or with another text in any one room.
fn Font.tallest(self, galley: Galley) -> List<Size> {
  var heights = @measure(galley).map(line => line.height)
  for piece, span in galley.spans {
    for words in span.room_for {
      for at, line in @measure(with_text(galley, piece, words)) {
        heights[at] = max(heights[at], line.height)
      }
    }
  }

  heights
}

test "a line is as tall as the tallest text of each of its rooms makes it" {
  font = fonts[each(0..fonts.size)]
  layout = made_up(each(0..60), font)
  lines = layout.pages.flat_map(page => page.lines)
  for block, galley in layout.blocks {
    heights = lines.filter(line => line.block == block).map(line => line.height)
    expected = font.tallest(galley)

    // A deep letter in one room and a high one in another can add up to more than either.
    if font.high != "" and galley.spans.count(span => span.room_for.size > 0) > 1 {
      expect every at, height in heights { height >= expected[at] }
    } else {
      expect heights == expected
    }
  }
}

// One wording is deep and the other high, and it takes both to push the chart overleaf.
test "two references that are only too tall together settle" {
  deep = Reference {
    ..see_chart,
    before: "",
    alternatives: [Wording { when: :same_page, text: "g" }],
  }

  high = Reference { ..deep, alternatives: [Wording { when: :same_page, text: "f" }] }
  book = Book { body: [Block { pieces: [:reference(deep), :text(" "), :reference(high)] }, chart] }
  font = Font { deep: "g", high: "f" }
  layout = settled(book, Options { page_height: 28 }, galley => font.measure(galley))
  expect printed(layout) == ["2 2", "Chart"] and heights_in(layout) == [17, 12]
}

test "a room with no text in it is as tall as its other text" {
  silent = Reference { ..see_chart, alternatives: [Wording { when: :overleaf, text: "" }] }
  book = Book { body: [Block { pieces: [:text("See "), :reference(silent)] }, chart] }
  layout = settled(book, Options { page_height: 25 }, galley => descenders.measure(galley))
  expect printed(layout) == ["See ", "Chart"] and heights_in(layout) == [14, 12]
}

test "a block with many rooms is measured as often as one with a few, and last as it's printed" {
  lines = each(1, 200)
  entry: List<Piece> = [:text("See the chart "), :reference(see_chart), :text("\n")]
  index = Block { pieces: List.filled(lines, entry).flat_map(pieces => pieces) }
  var measured = List<Galley>()
  layout = settled(
    Book { body: [index, chart] },
    Options { page_height: 14 * lines + 11 },
    galley => {
      if galley.source == :body(0) { measured.push(galley) }
      descenders.measure(galley)
    },
  )

  expect measured.count(galley => galley.spans[1].room_for.size > 0) == 3
  expect measured.last() == layout.blocks[0]
}
