import settle { Options, Source }
import ./books { Plan }
import ./proofreader
import ./samples { Sample }

type Paragraphs = Int where 1 <= it <= 40
type PageHeight = Int where tallest_line <= it <= 16
type FewestLines = Int where 0 <= it <= 4
type FewPasses = Int where 1 <= it <= 3

data Recipe { seed: u32, paragraphs: Paragraphs, page_height: PageHeight, fewest: FewestLines }

fn Recipe.sample(self) -> Sample {
  plan = Plan { paragraphs: @paragraphs, longest_paragraph: 30, has_chapters: @seed % 2 == 0 }
  Sample {
    book: illustrate(@seed, books.make(@seed, plan)),
    options: Options { page_height: @page_height, fewest_lines_at_break: @fewest },
    measure,
  }
}

// Generated recipes tend to be small, so these make sure of some long ones.
fn long_sample(seed: u32) -> Sample {
  Recipe { seed, paragraphs: 40, page_height: 3 + seed % 13, fewest: seed % 5 }.sample()
}

test "an illustrated book settles, and a proofreader finds nothing wrong" (recipe: Recipe) {
  expect proofreader.mistakes(recipe.sample().layout().pages) == []
}

test "a long illustrated book settles, and a proofreader finds nothing wrong" {
  expect proofreader.mistakes(long_sample(u32(each(0..65))).layout().pages) == []
}

test "an illustrated draft withholds just what it lists" (recipe: Recipe, pass_limit: FewPasses) {
  _ = recipe.sample().expect_honesty_within(pass_limit)
}

test "the pages hold every line and picture, as tall as it was measured" (recipe: Recipe) {
  layout = recipe.sample().layout()
  lines = layout.pages.flat_map(page => page.lines)
  expect lines.map(line => Line { end: line.end, height: line.height })
    == layout.blocks.flat_map(measure)
}

test "each line is where a plain compositor would put it" (recipe: Recipe) {
  recipe.sample().expect_plain_paging()
}

test "each line of a long book is where a plain compositor would put it" {
  long_sample(u32(each(0..65))).expect_plain_paging()
}

test "a draft has the lines of its last pass, and reports the texts that were measured for it" {
  sample = long_sample(u32(each(0..10)))
  options = Options { ..sample.options, pass_limit: each(1..sample.layout().passes) }

  var latest = Map<Source, Galley>()
  outcome = settle.lay_out(sample.book, options, galley => {
    latest[galley.source] = galley
    measure(galley)
  })

  :unsettled(draft, unsettled) = outcome else panic("it needs more passes than this")
  sample.expect_plain_paging_of(draft, latest.values())
  for listed in unsettled {
    expect latest.get(listed.source) is some(galley)
      and galley.text_of(listed.piece) == listed.measured
  }
}
