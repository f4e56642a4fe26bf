// Made-up books with chapters, with and without figures, on one side of the paper.

import settle { Layout, Options }
import ./books { Plan }
import ./illustrated { measure }
import ./proofreader
import ./samples { Sample }

fn sample(seed: Int) -> Sample {
  plan = Plan { paragraphs: 1 + seed % 37, longest_paragraph: 30, has_chapters: true }
  var book = illustrated.illustrate(seed, books.make(seed, plan))

  // Many more blocks than usual ask for a right-hand page.
  for at, edit block in book.front {
    if at % 3 == seed % 5 { block.start = :right_page }
  }

  for at, edit block in book.body {
    if at % 5 == seed % 7 { block.start = :right_page }
  }

  Sample {
    book: books.with_figures(seed + 1, book, [0.0, 0.1, 0.5][seed % 3]),
    options: Options {
      page_height: illustrated.tallest_line + seed % 29,
      fewest_lines_at_break: seed % 5,
      one_sided: true,
    },
    measure,
  }
}

fn expect_a_sheet_for_each_page(layout: Layout) {
  expect layout.pages.all(page => page.side is :right and not page.lines.is_empty())

  body = layout.pages[layout.front_pages..]
  expect body.map(page => page.label) == List.filled_by(body.size, at => "{at + 1}")
}

test "each line of a one-sided book is where a plain compositor would put it" {
  sample(each(0..300)).expect_plain_paging()
}

test "a one-sided book settles with no blank page, and a proofreader finds nothing wrong" {
  layout = sample(each(0..300)).layout()
  expect_a_sheet_for_each_page(layout)
  expect proofreader.mistakes(layout.pages, one_sided: true) == []
}

test "a one-sided draft has no blank page, and withholds just what it lists" {
  expect_a_sheet_for_each_page(sample(each(0..100)).expect_honesty_within(each(1..=3)))
}

test "where no words depend on the pages, the option only takes out the blank ones" {
  var made = sample(each(0..300))
  for edit block in made.book.front {
    block.contents_depth = none
    block.pieces.retain(piece => piece is not :reference(_))
  }

  for edit block in made.book.body { block.pieces.retain(piece => piece is not :reference(_)) }

  two_sided = Sample { ..made, options: Options { ..made.options, one_sided: false } }.layout()
  expect made.layout().pages.map(page => page.lines)
    == two_sided.pages.map(page => page.lines).filter(lines => not lines.is_empty())
}
