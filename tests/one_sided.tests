// Books that are printed on one side of the paper, on pages of ten lines.

import settle { Block, Book, Layout, Listing, Options, Wording }
import ./plain { citing, figure, outline, settled, text, wordings }

fn two_sided(book: Book) -> Layout { settled(book) }

fn one_sided(book: Book) -> Layout {
  layout = settled(book, Options { page_height: 10, one_sided: true })
  expect layout.pages.all(page => page.side is :right)
  layout
}

fn opening(name: Str, lines: Size) -> Block { Block { ..text(name, lines), start: :right_page } }

test "the body begins straight after the front matter" {
  book = Book { front: [text("A", 3)], body: [text("B", 3)] }
  layout = one_sided(book)
  expect outline(layout) == ["i: A1 A2 A3", "1: B1 B2 B3"] and layout.front_pages == 1
  expect outline(two_sided(book)) == ["i: A1 A2 A3", "ii: ", "1: B1 B2 B3"]
}

test "a block that asks for a right-hand page gets the next new one" {
  expect outline(one_sided(Book { body: [text("A", 3), opening("B", 12), opening("C", 2)] }))
    == ["1: A1 A2 A3", "2: B1 B2 B3 B4 B5 B6 B7 B8 B9 B10", "3: B11 B12", "4: C1 C2"]
}

test "the contents count no blank pages" {
  book = Book {
    front: [Block { pieces: [:text("Contents")], contents_depth: 1 }],
    body: ["Tides", "Lights", "Harbors"].map(title => {
      Block { pieces: [:listing(Listing { title }), :text(title)], start: :right_page }
    }),
  }

  expect outline(one_sided(book))
    == ["i: Contents Tides\t1 Lights\t2 Harbors\t3", "1: Tides", "2: Lights", "3: Harbors"]
  expect outline(two_sided(book))[0] == "i: Contents Tides\t1 Lights\t3 Harbors\t5"
}

test "the front matter has no blank page either" {
  layout =
    one_sided(Book { front: [text("A", 3), opening("B", 2)], body: [citing(text("C", 1), "B")] })
  expect outline(layout) == ["i: A1 A2 A3", "ii: B1 B2", "1: C1"]
  expect wordings(layout) == ["page ii"]
}

test "waiting figures are still printed before a block that asks for a right-hand page" {
  layout = one_sided(Book { body: [text("A", 8), figure("F", 13), citing(opening("B", 1), "F")] })
  expect outline(layout) == [
    "1: A1 A2 A3 A4 A5 A6 A7 A8",
    "2: F1 F2 F3 F4 F5 F6 F7 F8 F9 F10",
    "3: F11 F12 F13",
    "4: B1",
  ]

  expect wordings(layout) == ["page 2"]
}

test "a book may be all front matter" {
  layout = one_sided(Book { front: [text("A", 12)] })
  expect outline(layout) == ["i: A1 A2 A3 A4 A5 A6 A7 A8 A9 A10", "ii: A11 A12"]
  expect layout.front_pages == 2
}

test "an empty book has no pages" { expect one_sided(Book {}).pages.is_empty() }

// Each of its three pages cites the pages on either side of it.
fn neighbors(alternatives: List<Wording>) -> Book {
  middle = citing(citing(text("B", 1), "A", alternatives), "C", alternatives)
  Book {
    body: [
      citing(text("A", 1), "B", alternatives),
      Block { ..middle, start: :new_page },
      citing(opening("C", 1), "B", alternatives),
    ],
  }
}

const across_the_sheet: List<Wording> = [
  Wording { when: :facing_page, text: "opposite" },
  Wording { when: :overleaf, text: "overleaf" },
]

test "no page is facing or overleaf" {
  book = neighbors(across_the_sheet)
  expect wordings(one_sided(book)) == ["page 2", "page 1", "page 3", "page 2"]
  expect wordings(two_sided(book)) == ["overleaf", "page 1", "opposite", "opposite"]
}

test "a later wording for the next or the previous page is used instead" {
  next = Wording { when: :next_page, text: "next" }
  previous = Wording { when: :previous_page, text: "previous" }
  expect wordings(one_sided(neighbors(across_the_sheet + [next, previous])))
    == ["next", "previous", "next", "previous"]
}
