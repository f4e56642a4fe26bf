import settle { Layout, Options, Source }
import ./books { Plan }
import ./compositor { spots_in }
import ./proofreader

type Paragraphs = Int where 1 <= it <= 40
type PageHeight = Int where tallest_line <= it <= 16
type FewestLines = Int where 0 <= it <= 4
type FewPasses = Int where 1 <= it <= 3

data Sample { seed: u32, paragraphs: Paragraphs, page_height: PageHeight, fewest: FewestLines }

fn Sample.book(self) -> Book {
  plan = Plan { paragraphs: @paragraphs, longest_paragraph: 30, has_chapters: @seed % 2 == 0 }
  illustrate(@seed, books.make(@seed, plan))
}

fn Sample.options(self) -> Options {
  Options { page_height: @page_height, fewest_lines_at_break: @fewest }
}

fn Sample.settled(self) -> Layout {
  :settled(layout) = settle.lay_out(@book(), @options(), measure) else panic("it didn't settle")
  layout
}

// Generated samples tend to be small, so these make sure of some long ones.
fn long_sample(seed: u32) -> Sample {
  Sample { seed, paragraphs: 40, page_height: 3 + seed % 13, fewest: seed % 5 }
}

test "an illustrated book settles, and a proofreader finds nothing wrong" (sample: Sample) {
  expect proofreader.mistakes(sample.settled().pages) == []
}

test "a long illustrated book settles, and a proofreader finds nothing wrong" {
  expect proofreader.mistakes(long_sample(u32(each(0..65))).settled().pages) == []
}

test "an illustrated draft withholds just what it lists" (sample: Sample, pass_limit: FewPasses) {
  match settle.lay_out(sample.book(), Options { ..sample.options(), pass_limit }, measure) {
    :settled(layout) => expect proofreader.mistakes(layout.pages) == []
    :unsettled(draft, unsettled) =>
      expect proofreader.mistakes(draft.pages) == List<Text>.filled(unsettled.size, "withheld")
  }
}

test "the pages hold every line and picture, as tall as it was measured" (sample: Sample) {
  layout = sample.settled()
  lines = layout.pages.flat_map(page => page.lines)
  expect lines.map(line => Line { end: line.end, height: line.height })
    == layout.blocks.flat_map(measure)
}

fn Sample.expect_plain_paging(self) {
  layout = @settled()
  expect spots_in(layout) == compositor.spots(@book(), @options(), layout.blocks, measure)
}

test "each line is where a plain compositor would put it" (sample: Sample) {
  sample.expect_plain_paging()
}

test "each line of a long book is where a plain compositor would put it" {
  long_sample(u32(each(0..65))).expect_plain_paging()
}

test "a draft has the lines of its last pass, and reports the texts that were measured for it" {
  sample = long_sample(u32(each(0..10)))
  options = Options { ..sample.options(), pass_limit: each(1..sample.settled().passes) }

  var latest = Map<Source, Galley>()
  outcome = settle.lay_out(sample.book(), options, galley => {
    latest[galley.source] = galley
    measure(galley)
  })

  :unsettled(draft, unsettled) = outcome else panic("it needs more passes than this")
  expect spots_in(draft) == compositor.spots(sample.book(), options, latest.values(), measure)
  for listed in unsettled {
    expect latest.get(listed.source) is some(galley)
      and galley.text_of(listed.piece) == listed.measured
  }
}
