// Books that are printed on one side of the paper, on pages of ten lines.

import settle { Block, Book, Galley, Layout, Line, Listing, Options, Reference, Wording }

fn measure(galley: Galley) -> List<Line> { settle.wrap(galley, 40, 1, text => text.char_count()) }

fn settled(book: Book, options: Options) -> Layout {
  :settled(layout) = settle.lay_out(book, options, measure) else panic("the book didn't settle")
  layout
}

fn two_sided(book: Book) -> Layout { settled(book, Options { page_height: 10 }) }

fn one_sided(book: Book) -> Layout {
  layout = settled(book, Options { page_height: 10, one_sided: true })
  expect layout.pages.all(page => page.side is :right)
  layout
}

// A block of lines such as A1, A2 and A3, with a target of its name at the start.
fn text(name: Str, lines: Size) -> Block {
  Block { pieces: [:target(name), :text(List.filled_by(lines, at => "{name}{at + 1}").join("\n"))] }
}

fn opening(name: Str, lines: Size) -> Block { Block { ..text(name, lines), start: :right_page } }

fn citing(take block: Block, target: Str, take alternatives: List<Wording> = []) -> Block {
  block.pieces.extend([:text(" "), :reference(Reference { target, alternatives })])
  block
}

// Each page is its label and the first word of each line.
fn printed(layout: Layout) -> List<Text> {
  layout.pages.map(page => {
    "{page.label}: {page.lines.map(line => line.text.trim_end().cut(' ').0).join(" ")}"
  })
}

fn wordings(layout: Layout) -> List<Text> { layout.references.map(each => each.text) }

test "the body begins straight after the front matter" {
  book = Book { front: [text("A", 3)], body: [text("B", 3)] }
  layout = one_sided(book)
  expect printed(layout) == ["i: A1 A2 A3", "1: B1 B2 B3"] and layout.front_pages == 1
  expect printed(two_sided(book)) == ["i: A1 A2 A3", "ii: ", "1: B1 B2 B3"]
}

test "a block that asks for a right-hand page gets the next new one" {
  expect printed(one_sided(Book { body: [text("A", 3), opening("B", 12), opening("C", 2)] }))
    == ["1: A1 A2 A3", "2: B1 B2 B3 B4 B5 B6 B7 B8 B9 B10", "3: B11 B12", "4: C1 C2"]
}

test "the contents count no blank pages" {
  book = Book {
    front: [Block { pieces: [:text("Contents")], contents_depth: 1 }],
    body: ["Tides", "Lights", "Harbors"].map(title => {
      Block { pieces: [:listing(Listing { title }), :text(title)], start: :right_page }
    }),
  }

  expect printed(one_sided(book))
    == ["i: Contents Tides\t1 Lights\t2 Harbors\t3", "1: Tides", "2: Lights", "3: Harbors"]
  expect printed(two_sided(book))[0] == "i: Contents Tides\t1 Lights\t3 Harbors\t5"
}

test "the front matter has no blank page either" {
  layout =
    one_sided(Book { front: [text("A", 3), opening("B", 2)], body: [citing(text("C", 1), "B")] })
  expect printed(layout) == ["i: A1 A2 A3", "ii: B1 B2", "1: C1"]
  expect wordings(layout) == ["page ii"]
}

test "waiting figures are still printed before a block that asks for a right-hand page" {
  figure = Block { ..text("F", 13), floats: true }
  layout = one_sided(Book { body: [text("A", 8), figure, citing(opening("B", 1), "F")] })
  expect printed(layout) == [
    "1: A1 A2 A3 A4 A5 A6 A7 A8",
    "2: F1 F2 F3 F4 F5 F6 F7 F8 F9 F10",
    "3: F11 F12 F13",
    "4: B1",
  ]

  expect wordings(layout) == ["page 2"]
}

test "a book may be all front matter" {
  layout = one_sided(Book { front: [text("A", 12)] })
  expect printed(layout) == ["i: A1 A2 A3 A4 A5 A6 A7 A8 A9 A10", "ii: A11 A12"]
  expect layout.front_pages == 2
}

test "an empty book has no pages" { expect one_sided(Book {}).pages.is_empty() }

// Each of its three pages cites the pages on either side of it.
fn neighbors(alternatives: List<Wording>) -> Book {
  middle = citing(citing(text("B", 1), "A", alternatives), "C", alternatives)
  Book {
    body: [
      citing(text("A", 1), "B", alternatives),
      Block { ..middle, start: :new_page },
      citing(opening("C", 1), "B", alternatives),
    ],
  }
}

const across_the_sheet: List<Wording> = [
  Wording { when: :facing_page, text: "opposite" },
  Wording { when: :overleaf, text: "overleaf" },
]

test "no page is facing or overleaf" {
  book = neighbors(across_the_sheet)
  expect wordings(one_sided(book)) == ["page 2", "page 1", "page 3", "page 2"]
  expect wordings(two_sided(book)) == ["overleaf", "page 1", "opposite", "opposite"]
}

test "a later wording for the next or the previous page is used instead" {
  next = Wording { when: :next_page, text: "next" }
  previous = Wording { when: :previous_page, text: "previous" }
  expect wordings(one_sided(neighbors(across_the_sheet + [next, previous])))
    == ["next", "previous", "next", "previous"]
}
