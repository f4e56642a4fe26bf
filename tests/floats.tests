// Figures that float, on pages of ten lines.

import settle { Block, Book, Listing, Options, Source, Wording }
import ./plain { citing, figure, measure, outline, settled, ten_lines, text, wordings }

// A figure with a line of space.
fn plate(name: Str, lines: Size) -> Block { Block { ..figure(name, lines), space_before: 1 } }

const nearby: List<Wording> = [
  Wording { when: :same_page, text: "on this page" },
  Wording { when: :facing_page, text: "on the facing page" },
  Wording { when: :overleaf, text: "overleaf" },
]

fn listed(take block: Block, title: Str) -> Block {
  block.pieces.insert(0, :listing(Listing { title }))
  block
}

fn pages_of(body: List<Block>) -> List<Text> { outline(settled(Book { body })) }

test "figures that fit go at the foot, and interrupt a paragraph" {
  expect pages_of([text("A", 3), plate("F", 2), plate("G", 1), text("B", 6)])
    == ["1: A1 A2 A3 B1 B2 . F1 F2 . G1", "2: B3 B4 B5 B6"]
}

test "a figure that doesn't fit goes at the top of the next page, and references follow it" {
  layout = settled(Book {
    body: [citing(text("A", 6), "F", nearby), plate("F", 5), citing(text("B", 7), "F", nearby)],
  })

  expect outline(layout) == ["1: A1 A2 A3 A4 A5 A6 B1 B2 B3 B4", "2: F1 F2 F3 F4 F5 . B5 B6 B7"]
  expect wordings(layout) == ["overleaf", "on this page"]
}

test "a figure waits behind an earlier one, and a page may have only figures" {
  whole = Block { ..text("C", 6), keep_together: true }
  body = [text("A", 5), plate("F", 6), plate("G", 1), plate("H", 4), text("B", 7), whole]
  expect pages_of(body) == [
    "1: A1 A2 A3 A4 A5 B1 B2 B3 B4 B5",
    "2: F1 F2 F3 F4 F5 F6 . G1",
    "3: H1 H2 H3 H4 . B6 B7",
    "4: C1 C2 C3 C4 C5 C6",
  ]
}

test "a heading is kept with the text after a figure" {
  heading = Block { ..text("T", 1), keep_with_next: true }
  expect pages_of([text("A", 7), heading, plate("F", 1), text("B", 6)])
    == ["1: A1 A2 A3 A4 A5 A6 A7 T1 B1 B2", "2: F1 . B3 B4 B5 B6"]
}

test "waiting figures are printed before the next chapter, in place of a blank page" {
  opening = Block { ..citing(text("C", 1), "F", nearby), start: :right_page }
  layout = settled(Book { body: [text("A", 8), plate("F", 4), text("B", 1), opening] })
  expect outline(layout) == ["1: A1 A2 A3 A4 A5 A6 A7 A8 B1", "2: F1 F2 F3 F4", "3: C1"]
  expect wordings(layout) == ["on the facing page"]
}

test "figures stay in the front matter or in the body" {
  layout = settled(Book {
    front: [text("A", 8), plate("F", 4)],
    body: [plate("G", 3), citing(text("B", 2), "F", nearby)],
  })

  expect outline(layout) == ["i: A1 A2 A3 A4 A5 A6 A7 A8", "ii: F1 F2 F3 F4", "1: G1 G2 G3 . B1 B2"]
  expect wordings(layout) == ["on the facing page"]
}

test "a figure that's taller than a page is split, and others follow on its last page" {
  expect pages_of([text("A", 2), plate("F", 13), plate("G", 2), text("B", 10)]) == [
    "1: A1 A2 B1 B2 B3 B4 B5 B6 B7 B8",
    "2: F1 F2 F3 F4 F5 F6 F7 F8 F9 F10",
    "3: F11 F12 F13 . G1 G2 . B9 B10",
  ]
}

test "the contents stay in the book's order, even where their numbers go backward" {
  layout = settled(Book {
    front: [Block { ..text("C", 1), contents_depth: 1 }],
    body: [text("A", 6), listed(plate("F", 5), "Map"), listed(text("B", 2), "Tides")],
  })

  expect outline(layout)
    == ["i: C1 Map\t2 Tides\t1", "ii: ", "1: A1 A2 A3 A4 A5 A6 B1 B2", "2: F1 F2 F3 F4 F5"]
  expect layout.contents.map(entry => "{entry.title} {entry.label}") == ["Map 2", "Tides 1"]
}

test "a figure's own start and keeping are ignored" {
  strict = Block {
    ..plate("F", 1),
    start: each(:new_page, :right_page),
    keep_together: true,
    keep_with_next: true,
  }

  expect pages_of([text("A", 7), strict, text("B", 2)])
    == ["1: A1 A2 A3 A4 A5 A6 A7 . . F1", "2: B1 B2"]
}

test "a figure that just fills a page isn't split, and one line more is" {
  expect pages_of([plate("F", 10), text("A", 1)]) == ["1: F1 F2 F3 F4 F5 F6 F7 F8 F9 F10", "2: A1"]
  expect pages_of([plate("F", 11), text("A", 1)])[1..] == ["2: F10 F11 . A1"]
}

test "text drops its space beneath a figure" {
  expect pages_of([plate("F", 1), Block { ..text("A", 1), space_before: 3 }]) == ["1: F1 . A1"]
}

test "the front matter or the body may have nothing but a figure" {
  expect outline(settled(Book { front: [plate("F", 1)] })) == ["i: F1"]
  expect outline(settled(Book { front: [plate("F", 1)], body: [plate("G", 1)] }))
    == ["i: F1", "ii: ", "1: G1"]
}

test "a figure that opens the body has page 1 to itself, if the text asks for a new page" {
  expect pages_of([plate("F", 1), Block { ..text("A", 1), start: :new_page }]) == ["1: F1", "2: A1"]
  expect pages_of([plate("F", 1), Block { ..text("A", 1), start: :right_page }])
    == ["1: F1", "2: ", "3: A1"]
}

test "a blank page comes after the figures that were waiting" {
  opening = Block { ..text("B", 1), start: :right_page }
  expect pages_of([text("A", 9), plate("F", 6), plate("G", 6), opening])[1..]
    == ["2: F1 F2 F3 F4 F5 F6", "3: G1 G2 G3 G4 G5 G6", "4: ", "5: B1"]
}

test "a figure is reached once its heading is left behind" {
  heading = Block { ..text("T", 1), keep_with_next: true }
  whole = Block { ..text("B", 10), keep_together: true }
  expect pages_of([heading, plate("F", 2), whole])[0] == "1: T1 . . . . . . . F1 F2"
}

test "kept lines that are taller than a page begin on one with no figure" {
  whole = Block { ..text("B", 11), keep_together: true }
  expect pages_of([plate("F", 1), whole, plate("G", 1)])
    == ["1: F1", "2: B1 B2 B3 B4 B5 B6 B7 B8 B9", "3: B10 B11 . . . . . . . G1"]
}

test "the contents entries that a figure asks for don't float with it" {
  expect pages_of([listed(text("A", 1), "Tides"), Block { ..plate("F", 1), contents_depth: 1 }])
    == ["1: A1 Tides\t1 . . . . . . . F1"]
}

test "a reference in a figure is read from the page where it's printed" {
  first = Block { ..text("A", 6), space_before: 1 }
  layout = settled(Book {
    body: [first, citing(plate("F", 5), "A", nearby), citing(plate("G", 12), "F", nearby)],
  })

  expect wordings(layout) == ["page 1", "page 2"]
  expect layout.references.map(each => each.sightline.first_page) == [1, 3]
}

// "On this page" takes another line, which leaves the figure no room there. "Overleaf" doesn't.
fn book_that_cycles() -> Book {
  Book { body: [citing(text("x".repeat(29), 1), "F", nearby), text("A", 4), plate("F", 4)] }
}

test "a reference that keeps moving its figure settles, and the figure is only measured once" {
  var measured = List<Source>()
  layout = settled(book_that_cycles(), ten_lines, galley => {
    measured.push(galley.source)
    measure(galley)
  })

  expect wordings(layout) == ["overleaf"] and outline(layout)[1] == "2: F1 F2 F3 F4"
  expect layout.blocks[0].spans[3].room_for == ["on this page", "overleaf"]
  expect measured.count(source => source == :body(2)) == 1
}

test "a draft masks a reference whose figure has floated away" {
  outcome = settle.lay_out(book_that_cycles(), Options { ..ten_lines, pass_limit: 2 }, measure)
  :unsettled(draft, [only]) = outcome else panic("two passes aren't enough")
  expect only.measured == "on this page" and only.wanted == "overleaf"
  expect wordings(draft) == ["????????????"]
}

test "a figure may be taller than the largest number, but none of its lines than a page" {
  tallest = 1 << 56
  huge = Block { ..plate("F", 200), space_before: tallest }
  book = Book { body: [text("A", 1), huge, Block { ..text("B", 1), space_before: tallest }] }
  outcome = settle.lay_out(book, Options { page_height: tallest }, galley => {
    settle.wrap(galley, 40, tallest, words => words.size)
  })

  expect outcome is :settled(layout) and layout.pages.size == 202
  expect settle.lay_out(
    Book { body: [huge] },
    Options { page_height: 0 },
    measure,
  ) fails :taller_than_page(:body(0))
}
