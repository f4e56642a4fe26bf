// Made-up books in which any block may float, whatever else it asks for.

import settle { Book, Layout, Options, Source }
import ./books { Plan }
import ./compositor
import ./illustrated { measure }
import ./proofreader

data Sample { book: Book, options: Options }

fn sample(seed: Int) -> Sample {
  plan = Plan { paragraphs: 1 + seed % 37, longest_paragraph: 30, has_chapters: seed % 2 == 0 }
  book = illustrated.illustrate(seed, books.make(seed, plan))
  Sample {
    book: books.with_figures(seed + 1, book, [0.1, 0.4, 0.8][seed % 3]),
    options: Options {
      page_height: illustrated.tallest_line + seed % 29,
      fewest_lines_at_break: seed % 5,
    },
  }
}

fn Sample.settled(self) -> Layout {
  :settled(layout) = settle.lay_out(@book, @options, measure) else panic("it didn't settle")
  layout
}

test "each line of a book with figures is where a plain compositor would put it" {
  made = sample(each(0..600))
  layout = made.settled()
  expect compositor.spots_in(layout)
    == compositor.spots(made.book, made.options, layout.blocks, measure)
}

test "a book with figures settles, and a proofreader finds nothing wrong" {
  expect proofreader.mistakes(sample(each(0..300)).settled().pages) == []
}

test "a draft with figures withholds just what it lists" {
  Sample { book, options } = sample(each(0..100))
  match settle.lay_out(book, Options { ..options, pass_limit: each(1..=3) }, measure) {
    :settled(layout) => expect proofreader.mistakes(layout.pages) == []
    :unsettled(draft, unsettled) =>
      expect proofreader.mistakes(draft.pages) == List<Text>.filled(unsettled.size, "withheld")
  }
}

test "a block is only measured again with a new text, however its figures move" {
  Sample { book, options } = sample(each(0..100))
  var latest = Map<Source, Text>()
  _ = settle.lay_out(book, options, galley => {
    expect latest.get(galley.source) != galley.text
    latest[galley.source] = galley.text
    measure(galley)
  })
}

test "with anchors, a proofreader finds nothing wrong, and a compositor places the same lines" {
  Sample { book, options } = sample(each(0..300))
  made = Sample {
    book: books.with_anchors(book),
    options: Options { ..options, one_sided: each(false, true) },
  }

  layout = made.settled()
  expect proofreader.mistakes(layout.pages, made.options.one_sided) == []
  expect compositor.spots_in(layout)
    == compositor.spots(made.book, made.options, layout.blocks, measure)
}
