// Made-up books in which any block may float, whatever else it asks for.

import settle { Options, Source }
import ./books { Plan }
import ./illustrated { measure }
import ./proofreader
import ./samples { Sample }

fn sample(seed: Int) -> Sample {
  plan = Plan { paragraphs: 1 + seed % 37, longest_paragraph: 30, has_chapters: seed % 2 == 0 }
  book = illustrated.illustrate(seed, books.make(seed, plan))
  Sample {
    book: books.with_figures(seed + 1, book, [0.1, 0.4, 0.8][seed % 3]),
    options: Options {
      page_height: illustrated.tallest_line + seed % 29,
      fewest_lines_at_break: seed % 5,
    },
    measure,
  }
}

test "each line of a book with figures is where a plain compositor would put it" {
  sample(each(0..600)).expect_plain_paging()
}

test "a book with figures settles, and a proofreader finds nothing wrong" {
  expect proofreader.mistakes(sample(each(0..300)).layout().pages) == []
}

test "a draft with figures withholds just what it lists" {
  _ = sample(each(0..100)).expect_honesty_within(each(1..=3))
}

test "a block is only measured again with a new text, however its figures move" {
  Sample { book, options, .. } = sample(each(0..100))
  var latest = Map<Source, Text>()
  _ = settle.lay_out(book, options, galley => {
    expect latest.get(galley.source) != galley.text
    latest[galley.source] = galley.text
    measure(galley)
  })
}

test "with anchors, a proofreader finds nothing wrong, and a compositor places the same lines" {
  var made = sample(each(0..300))
  made.book = books.with_anchors(made.book)
  made.options.one_sided = each(false, true)

  layout = made.layout()
  expect proofreader.mistakes(layout.pages, made.options.one_sided) == []
  made.expect_plain_paging_of(layout, layout.blocks)
}
