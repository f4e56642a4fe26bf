// Blocks that are kept together, among neighbors that ask to be kept with them.

import random { Rng }
import settle { Block, Book, Galley, Layout, Line, Listing, Options, Reference }
import ./books
import ./compositor
import ./plain { printed, settled, ten_lines, words, wrapped }

// A block's style has the heights of its first few lines, and the rest are one unit tall.
fn measure(galley: Galley) -> List<Line> {
  var lines = wrapped(galley, 30)
  for at, height in galley.style.words().list() {
    lines[at].height = height.to_int() else panic("a style is a list of heights")
  }

  lines
}

fn pages_of(body: List<Block>, page_height: Size) -> List<Text> {
  printed(settled(Book { body }, Options { page_height }, measure))
}

const maps = Block {
  pieces: [:listing(Listing { title: "Maps" }), :text("Maps")],
  keep_with_next: true,
}

const plate = Block {
  pieces: [:target("map"), :text("Picture\nCaption")],
  style: "9",
  keep_together: true,
}

const see_map = Block { pieces: [:text("See "), :reference(Reference { target: "map" })] }

test "a heading is left behind by a plate that just fills a page" {
  layout = settled(Book { body: [words("Intro"), maps, plate, see_map] }, ten_lines, measure)
  expect printed(layout) == ["Intro|Maps", "Picture|Caption", "See page 2"]
  expect layout.contents.map(entry => "{entry.title} {entry.label}") == ["Maps 1"]
}

test "a heading that's left behind needn't start a new page" {
  tall_heading = pages_of([words("Intro"), Block { ..maps, style: "2" }, plate, see_map], 10)
  spaced_plate = pages_of([words("Intro"), maps, Block { ..plate, space_before: 2 }, see_map], 10)
  expect tall_heading == ["Intro|Maps", "Picture|Caption", "See page 2"]
  expect spaced_plate == ["Intro|Maps", "Picture|Caption", "See page 2"]
}

test "a heading that's left behind may have a page to itself" {
  pages = pages_of([words("Intro\n".repeat(10)), maps, plate, see_map], 10)
  expect pages[1..] == ["Maps", "Picture|Caption", "See page 3"]
}

test "a heading stays with a plate that leaves room for it" {
  pages = pages_of([words("Intro"), maps, Block { ..plate, style: "8" }, see_map], 10)
  expect pages == ["Intro", "Maps|Picture|Caption", "See page 2"]
}

const tides = Block { pieces: [:text("Tides")], keep_with_next: true }

fn table_of(rows: Str) -> Block { Block { ..words(rows), keep_together: true } }

test "a run of tables is parted only at the one that doesn't fit" {
  first = Block { ..table_of("a\nb"), keep_with_next: true }
  second = Block { ..table_of("c\nd\ne"), keep_with_next: true }
  pages = pages_of([words("Intro"), tides, first, second, words("Note")], 4)
  expect pages == ["Intro|Tides|a|b", "c|d|e|Note"]
}

test "a table that's taller than a page stays with its heading, and is split" {
  pages = pages_of([words("Intro"), tides, table_of("a\nb\nc\nd\ne")], 4)
  expect pages == ["Intro", "Tides|a|b|c", "d|e"]
}

test "a picture with no caption leaves its heading behind only if it's kept together" {
  picture = Block { ..table_of("Picture"), style: "4" }
  loose = Block { ..picture, keep_together: false }
  expect pages_of([words("Intro"), tides, picture], 4) == ["Intro|Tides", "Picture"]
  expect pages_of([words("Intro"), tides, loose], 4) == ["Intro", "Tides", "Picture"]
}

test "a table may be taller than the largest number" {
  tallest = 1 << 56
  huge = Block { ..table_of("x\n".repeat(200)), style: "{tallest} ".repeat(200) }
  expect pages_of([tides, Block { ..huge, space_before: tallest }], tallest).size == 201
}

// Most of these blocks are kept together or with the next, so groups often run over several pages.
fn crowded_block(edit rng: Rng) -> Block {
  heights = List.filled_by(rng.between(1, 5), _ => "{rng.below(4)}")
  Block {
    ..words("x\n".repeat(heights.size)),
    style: heights.join(" "),
    start: if rng.chance(0.05) { :new_page } else { :anywhere },
    space_before: rng.below(3),
    keep_together: rng.chance(0.6),
    keep_with_next: rng.chance(0.7),
  }
}

data Crowded { book: Book, options: Options, layout: Layout }

fn crowded(seed: Int) -> Crowded {
  var rng = random.new(seed)
  book = Book { body: List.filled_by(20, _ => crowded_block(edit rng)) }
  options = Options { page_height: rng.between(3, 12), fewest_lines_at_break: rng.below(4) }
  layout = settled(book, options, measure)
  Crowded { book, options, layout }
}

test "a block that's kept together and fits on a page is never split, whatever its neighbors ask" {
  Crowded { book, options, layout } = crowded(each(0..500))
  for at, block in book.body {
    height = measure(layout.blocks[at]).sum(line => line.height)
    if block.keep_together and height <= options.page_height {
      expect layout.pages.count(page => page.lines.any(line => line.block == at)) == 1
    }
  }
}

test "each line of a crowded book is where a plain compositor would put it" {
  Crowded { book, options, layout } = crowded(each(0..500))
  expect compositor.spots_in(layout) == compositor.spots(book, options, layout.blocks, measure)
}

test "each line of a crowded book with figures is where a plain compositor would put it" {
  seed = each(0..1000)
  Crowded { book, options, .. } = crowded(seed)
  floating = books.with_figures(seed + 1, book, 0.3)
  layout = settled(floating, options, measure)
  expect compositor.spots_in(layout) == compositor.spots(floating, options, layout.blocks, measure)
}

fn crowded_with_figures(seed: Int) -> Crowded {
  Crowded { book, options, .. } = crowded(seed)
  var floating = books.with_figures(seed + 1, book, 0.3)

  // Most of the other blocks become long paragraphs, for the figures to interrupt.
  for at, edit block in floating.body {
    if not block.floats and not block.keep_together and at % 4 > 0 {
      block.pieces.push(:text("x\n".repeat(at)))
    }
  }

  layout = settled(floating, options, measure)
  Crowded { book: floating, options, layout }
}

test "each line of an interrupted paragraph is where a plain compositor would put it" {
  Crowded { book, options, layout } = crowded_with_figures(each(0..500))
  expect compositor.spots_in(layout) == compositor.spots(book, options, layout.blocks, measure)
}

test "too few lines of a block never go beneath a figure, with more to follow" {
  Crowded { book, options, layout } = crowded_with_figures(each(0..500))
  for page in layout.pages {
    if page.lines.is_empty() or not book.body[page.lines[0].block].floats { continue }

    text = page.lines.filter(line => not book.body[line.block].floats)
    if text.last() is some(last) and last.end < layout.blocks[last.block].text.size {
      expect text.count(line => line.block == last.block) >= options.fewest_lines_at_break
    }
  }
}

test "the last lines of a figure or a table are on one page, if they'd fit on one" {
  Crowded { book, options, layout } = crowded_with_figures(each(0..500))
  spots = compositor.spots_in(layout)
  for at, block in book.body {
    fewest = options.fewest_lines_at_break
    height = measure(layout.blocks[at]).last_items(fewest).sum(line => line.height)
    if (block.floats or block.keep_together) and height <= options.page_height {
      pages = spots.filter(spot => spot.block == at).map(spot => spot.page)
      expect Set.of(pages.last_items(fewest)).size <= 1
    }
  }
}
