// Blocks that are kept together, among neighbors that ask to be kept with them.

import settle { Block, Book, Listing, Options, Reference }
import ./crowded { measure }
import ./plain { printed, settled, ten_lines, words }

fn pages_of(body: List<Block>, page_height: Size) -> List<Text> {
  printed(settled(Book { body }, Options { page_height }, measure))
}

const maps = Block {
  pieces: [:listing(Listing { title: "Maps" }), :text("Maps")],
  keep_with_next: true,
}

const plate = Block {
  pieces: [:target("map"), :text("Picture\nCaption")],
  style: "9",
  keep_together: true,
}

const see_map = Block { pieces: [:text("See "), :reference(Reference { target: "map" })] }

test "a heading is left behind by a plate that just fills a page" {
  layout = settled(Book { body: [words("Intro"), maps, plate, see_map] }, ten_lines, measure)
  expect printed(layout) == ["Intro|Maps", "Picture|Caption", "See page 2"]
  expect layout.contents.map(entry => "{entry.title} {entry.label}") == ["Maps 1"]
}

test "a heading that's left behind needn't start a new page" {
  tall_heading = pages_of([words("Intro"), Block { ..maps, style: "2" }, plate, see_map], 10)
  spaced_plate = pages_of([words("Intro"), maps, Block { ..plate, space_before: 2 }, see_map], 10)
  expect tall_heading == ["Intro|Maps", "Picture|Caption", "See page 2"]
  expect spaced_plate == ["Intro|Maps", "Picture|Caption", "See page 2"]
}

test "a heading that's left behind may have a page to itself" {
  pages = pages_of([words("Intro\n".repeat(10)), maps, plate, see_map], 10)
  expect pages[1..] == ["Maps", "Picture|Caption", "See page 3"]
}

test "a heading stays with a plate that leaves room for it" {
  pages = pages_of([words("Intro"), maps, Block { ..plate, style: "8" }, see_map], 10)
  expect pages == ["Intro", "Maps|Picture|Caption", "See page 2"]
}

const tides = Block { pieces: [:text("Tides")], keep_with_next: true }

fn table_of(rows: Str) -> Block { Block { ..words(rows), keep_together: true } }

test "a run of tables is parted only at the one that doesn't fit" {
  first = Block { ..table_of("a\nb"), keep_with_next: true }
  second = Block { ..table_of("c\nd\ne"), keep_with_next: true }
  pages = pages_of([words("Intro"), tides, first, second, words("Note")], 4)
  expect pages == ["Intro|Tides|a|b", "c|d|e|Note"]
}

test "a table that's taller than a page stays with its heading, and is split" {
  pages = pages_of([words("Intro"), tides, table_of("a\nb\nc\nd\ne")], 4)
  expect pages == ["Intro", "Tides|a|b|c", "d|e"]
}

test "a picture with no caption leaves its heading behind only if it's kept together" {
  picture = Block { ..table_of("Picture"), style: "4" }
  loose = Block { ..picture, keep_together: false }
  expect pages_of([words("Intro"), tides, picture], 4) == ["Intro|Tides", "Picture"]
  expect pages_of([words("Intro"), tides, loose], 4) == ["Intro", "Tides", "Picture"]
}

test "a table may be taller than the largest number" {
  tallest = 1 << 56
  huge = Block { ..table_of("x\n".repeat(200)), style: "{tallest} ".repeat(200) }
  expect pages_of([tides, Block { ..huge, space_before: tallest }], tallest).size == 201
}

test "a block that's kept together and fits on a page is never split, whatever its neighbors ask" {
  made = crowded.sample(each(0..500))
  layout = made.layout()
  for at, block in made.book.body {
    height = measure(layout.blocks[at]).sum(line => line.height)
    if block.keep_together and height <= made.options.page_height {
      expect layout.pages.count(page => page.lines.any(line => line.block == at)) == 1
    }
  }
}

test "each line of a crowded book is where a plain compositor would put it" {
  crowded.sample(each(0..1000)).expect_plain_paging()
}

test "each line of a crowded book with figures is where a plain compositor would put it" {
  crowded.with_figures(each(0..1000)).expect_plain_paging()
}
