// Figures that float, on pages of ten lines.

import settle {
  Block, Book, Galley, Layout, Line, Listing, Options, Piece, Reference, Source, Wording,
}

const options = Options { page_height: 10 }

fn measure(galley: Galley) -> List<Line> { settle.wrap(galley, 40, 1, text => text.char_count()) }

fn settled(book: Book) -> Layout {
  :settled(layout) = settle.lay_out(book, options, measure) else panic("the book didn't settle")
  layout
}

// A block of lines such as A1, A2 and A3.
fn text(name: Str, lines: Size) -> Block {
  Block { pieces: [:text(List.filled_by(lines, at => "{name}{at + 1}").join("\n"))] }
}

fn figure(name: Str, lines: Size) -> Block {
  var block = Block { ..text(name, lines), space_before: 1, floats: true }
  block.pieces.insert(0, :target(name))
  block
}

fn citing(take block: Block, target: Str) -> Block {
  alternatives: List<Wording> = [
    Wording { when: :same_page, text: "on this page" },
    Wording { when: :facing_page, text: "on the facing page" },
    Wording { when: :overleaf, text: "overleaf" },
  ]

  block.pieces.extend([:text(" "), :reference(Reference { target, alternatives })])
  block
}

fn listed(take block: Block, title: Str) -> Block {
  block.pieces.insert(0, :listing(Listing { title }))
  block
}

// Each page is its label and a row for each unit of its height, with "." where there's no line.
fn printed(layout: Layout) -> List<Text> {
  layout.pages.map(page => {
    var rows = List<Text>()
    for line in page.lines {
      expect line.top >= rows.size
      rows.grow_to(line.top, ".")
      rows.push(line.text.trim_end().cut(' ').0)
    }

    "{page.label}: {rows.join(" ")}"
  })
}

fn pages_of(body: List<Block>) -> List<Text> { printed(settled(Book { body })) }

fn wordings(layout: Layout) -> List<Text> { layout.references.map(each => each.text) }

test "figures that fit go at the foot, and interrupt a paragraph" {
  expect pages_of([text("A", 3), figure("F", 2), figure("G", 1), text("B", 6)])
    == ["1: A1 A2 A3 B1 B2 . F1 F2 . G1", "2: B3 B4 B5 B6"]
}

test "a figure that doesn't fit goes at the top of the next page, and references follow it" {
  layout =
    settled(Book { body: [citing(text("A", 6), "F"), figure("F", 5), citing(text("B", 7), "F")] })
  expect printed(layout) == ["1: A1 A2 A3 A4 A5 A6 B1 B2 B3 B4", "2: F1 F2 F3 F4 F5 . B5 B6 B7"]
  expect wordings(layout) == ["overleaf", "on this page"]
}

test "a figure waits behind an earlier one, and a page may have only figures" {
  whole = Block { ..text("C", 6), keep_together: true }
  body = [text("A", 5), figure("F", 6), figure("G", 1), figure("H", 4), text("B", 7), whole]
  expect pages_of(body) == [
    "1: A1 A2 A3 A4 A5 B1 B2 B3 B4 B5",
    "2: F1 F2 F3 F4 F5 F6 . G1",
    "3: H1 H2 H3 H4 . B6 B7",
    "4: C1 C2 C3 C4 C5 C6",
  ]
}

test "a heading is kept with the text after a figure" {
  heading = Block { ..text("T", 1), keep_with_next: true }
  expect pages_of([text("A", 7), heading, figure("F", 1), text("B", 6)])
    == ["1: A1 A2 A3 A4 A5 A6 A7 T1 B1 B2", "2: F1 . B3 B4 B5 B6"]
}

test "waiting figures are printed before the next chapter, in place of a blank page" {
  opening = Block { ..citing(text("C", 1), "F"), start: :right_page }
  layout = settled(Book { body: [text("A", 8), figure("F", 4), text("B", 1), opening] })
  expect printed(layout) == ["1: A1 A2 A3 A4 A5 A6 A7 A8 B1", "2: F1 F2 F3 F4", "3: C1"]
  expect wordings(layout) == ["on the facing page"]
}

test "figures stay in the front matter or in the body" {
  layout = settled(Book {
    front: [text("A", 8), figure("F", 4)],
    body: [figure("G", 3), citing(text("B", 2), "F")],
  })

  expect printed(layout) == ["i: A1 A2 A3 A4 A5 A6 A7 A8", "ii: F1 F2 F3 F4", "1: G1 G2 G3 . B1 B2"]
  expect wordings(layout) == ["on the facing page"]
}

test "a figure that's taller than a page is split, and others follow on its last page" {
  expect pages_of([text("A", 2), figure("F", 13), figure("G", 2), text("B", 10)]) == [
    "1: A1 A2 B1 B2 B3 B4 B5 B6 B7 B8",
    "2: F1 F2 F3 F4 F5 F6 F7 F8 F9 F10",
    "3: F11 F12 F13 . G1 G2 . B9 B10",
  ]
}

test "the contents stay in the book's order, even where their numbers go backward" {
  layout = settled(Book {
    front: [Block { ..text("C", 1), contents_depth: 1 }],
    body: [text("A", 6), listed(figure("F", 5), "Map"), listed(text("B", 2), "Tides")],
  })

  expect printed(layout)
    == ["i: C1 Map\t2 Tides\t1", "ii: ", "1: A1 A2 A3 A4 A5 A6 B1 B2", "2: F1 F2 F3 F4 F5"]
  expect layout.contents.map(entry => "{entry.title} {entry.label}") == ["Map 2", "Tides 1"]
}
