// `fewest_lines_at_break` beneath a figure, and at the end of a block that's taller than a page.

import settle { Block, Book, Options }
import ./compositor
import ./crowded
import ./plain { figure, printed, run, settled, text }

fn pages_of(body: List<Block>, fewest_lines_at_break: Size = 2) -> List<Text> {
  printed(settled(Book { body }, Options { page_height: 10, fewest_lines_at_break }))
}

test "a paragraph doesn't leave one line beneath a figure" {
  (lines, space_before) = each((9, 0), (8, 1))
  plate = Block { ..figure("F", lines), space_before }
  expect pages_of([text("A", 2), plate, text("P", 14)])
    == ["A1|A2|{run("P", 1, 8)}", run("F", 1, lines), run("P", 9, 14)]
}

test "two lines may go beneath a figure" {
  plate = Block { ..figure("F", 7), space_before: 1 }
  expect pages_of([text("A", 3), plate, text("P", 14)])
    == ["A1|A2|A3|{run("P", 1, 7)}", "{run("F", 1, 7)}|P8|P9", run("P", 10, 14)]
}

test "there's no lone line beneath a figure where the next one has to stay with the last" {
  expect pages_of([text("A", 3), figure("F", 8), text("P", 10)])[1..]
    == [run("F", 1, 8), "P8|P9|P10"]
}

test "a block of one line may go beneath a figure" {
  expect pages_of([figure("F", 9), text("A", 1), text("B", 2)]) == ["{run("F", 1, 9)}|A1", "B1|B2"]
}

fn tall(lines: Size) -> Block {
  each(Block { ..text("K", lines), keep_together: true }, figure("K", lines))
}

test "a table or a figure that's taller than a page doesn't end in one line" {
  body: List<Block> = [tall(11)]
  expect pages_of(body) == [run("K", 1, 9), "K10|K11"]
  expect pages_of(body, 1) == [run("K", 1, 10), "K11"]
}

test "last lines that wouldn't fit on a page are split where it's full" {
  body: List<Block> = [tall(21)]
  expect pages_of(body, 10) == [run("K", 1, 10), "K11", run("K", 12, 21)]
  expect pages_of(body, each(11, 30)) == [run("K", 1, 10), run("K", 11, 20), "K21"]
}

test "a tall table still starts a new page, though all but its last lines would fit on this one" {
  expect pages_of([text("A", 1), tall(11)]) == ["A1", run("K", 1, 9), "K10|K11"]
}

test "a tall figure ends in enough lines, and a paragraph goes on beneath them" {
  expect pages_of([text("A", 2), figure("F", 11), text("P", 20)], 3) == [
    "A1|A2|{run("P", 1, 8)}",
    run("F", 1, 8),
    "{run("F", 9, 11)}|{run("P", 9, 15)}",
    run("P", 16, 20),
  ]
}

test "each line of an interrupted paragraph is where a plain compositor would put it" {
  crowded.with_interrupted_paragraphs(each(0..500)).expect_plain_paging()
}

test "too few lines of a block never go beneath a figure, with more to follow" {
  made = crowded.with_interrupted_paragraphs(each(0..500))
  (book, options, layout) = (made.book, made.options, made.layout())
  for page in layout.pages {
    if page.lines.is_empty() or not book.body[page.lines[0].block].floats { continue }

    text = page.lines.filter(line => not book.body[line.block].floats)
    if text.last() is some(last) and last.end < layout.blocks[last.block].text.size {
      expect text.count(line => line.block == last.block) >= options.fewest_lines_at_break
    }
  }
}

test "the last lines of a figure or a table are on one page, if they'd fit on one" {
  made = crowded.with_interrupted_paragraphs(each(0..500))
  (book, options, layout) = (made.book, made.options, made.layout())
  spots = compositor.spots_in(layout)
  for at, block in book.body {
    fewest = options.fewest_lines_at_break
    height = crowded.measure(layout.blocks[at]).last_items(fewest).sum(line => line.height)
    if (block.floats or block.keep_together) and height <= options.page_height {
      pages = spots.filter(spot => spot.block == at).map(spot => spot.page)
      expect Set.of(pages.last_items(fewest)).size <= 1
    }
  }
}
