// Blocks that have only targets and listings, and lead to a chapter or a figure.

import settle { Block, Book, Listing, Options, Reference, Wording }
import ./plain { figure, printed, run, settled, text }

const see_c = Block { pieces: [:text("See "), :reference(Reference { target: "c" })] }
const chapter = Block { pieces: [:text("Chapter")], start: :right_page }

fn anchor(name: Str) -> Block { Block { pieces: [:target(name)], keep_with_next: true } }

test "an anchor is cited and listed on the page where its chapter begins" {
  (keep_with_next, label) = each((true, "3"), (false, "1"))
  tides = Block { pieces: [:target("c"), :listing(Listing { title: "Tides" })], keep_with_next }
  layout = settled(Book { body: [see_c, tides, chapter] })
  expect printed(layout) == ["See page {label}|", "", "Chapter"]
  expect layout.contents.map(entry => "{entry.title} {entry.label}") == ["Tides {label}"]
}

test "a run of anchors is cited on the page where its figure begins" {
  layout = settled(Book { body: [see_c, anchor("c"), anchor("d"), figure("F", 9)] })
  expect printed(layout) == ["See page 2||", "F1|F2|F3|F4|F5|F6|F7|F8|F9"]
  expect layout.targets.get("c") == 1 and layout.targets.get("d") == 1
}

test "an anchor at the end of the front matter leads to the start of the body" {
  expect printed(settled(Book { front: [see_c, anchor("c")], body: [text("A", 1)] }))
    == ["See page 1|", "", "A1"]
}

test "an anchor's empty line can get a sheet to itself" {
  book = Book { body: [see_c, text("A", 9), anchor("c"), chapter] }
  layout = settled(book, Options { page_height: 10, one_sided: true })
  expect printed(layout) == ["See page 3|{run("A", 1, 9)}", "", "Chapter"]
  expect layout.pages[1].lines.map(line => line.block) == [2]
}

test "a reference to an anchor is worded for the page that its figure is on" {
  nearby = Reference {
    target: "c",
    before: "on page ",
    alternatives: [
      Wording { when: :same_page, text: "on this page" },
      Wording { when: :overleaf, text: "overleaf" },
    ],
  }

  opening: List<Block> = [Block { pieces: [:text("See "), :reference(nearby)] }, anchor("c")]
  expect printed(settled(Book { body: opening + [figure("F", 8)] }))
    == ["See on this page||{run("F", 1, 8)}"]
  expect printed(settled(Book { body: opening + [figure("F", 9)] }))
    == ["See overleaf|", run("F", 1, 9)]
}

fn cited(blocks: List<Block>) -> Text {
  settled(Book { body: [see_c] + blocks }).references[0].text
}

test "an anchor leads to the first page of a figure that's split" {
  expect cited([anchor("c"), figure("F", 25)]) == "page 2"
}

test "a kept block with no pieces, or one that begins a chapter, can be an anchor too" {
  expect cited([anchor("c"), Block { pieces: [], keep_with_next: true }, chapter]) == "page 3"
  expect cited([anchor("c"), Block { ..anchor("d"), start: :new_page }, chapter]) == "page 3"
}

test "any other block with no text keeps its targets" {
  other = each(
    Block { ..anchor("c"), floats: true },
    Block { ..anchor("c"), contents_depth: 1 },
    Block { ..anchor("c"), pieces: [:target("c"), :text("")] },
  )

  expect cited([other, chapter]) == "page 1"
}

test "a block isn't an anchor before ordinary text, or at the end of the book" {
  whole = Block { ..text("K", 10), keep_together: true }
  expect cited([anchor("c"), anchor("d"), whole]) == "page 1"
  expect cited([anchor("c")]) == "page 1"
}
