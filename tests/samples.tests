// A made-up book with all that's needed to lay it out, and the checks that such books share.

import settle { Book, Galley, Layout, Line, Options }
import ./compositor
import ./plain
import ./proofreader

pub data Sample { book: Book, options: Options, measure: fn(Galley) -> List<Line> }

pub fn Sample.layout(self) -> Layout { plain.settled(@book, @options, galley => @measure(galley)) }

pub fn Sample.expect_plain_paging(self) {
  layout = @layout()
  @expect_plain_paging_of(layout, layout.blocks)
}

// Each line is where the compositor puts it, if the blocks were measured as these galleys.
pub fn Sample.expect_plain_paging_of(self, layout: Layout, galleys: [Galley]) {
  expect compositor.spots_in(layout)
    == compositor.spots(@book, @options, galleys, galley => @measure(galley))
}

// Lays the book out within a pass limit. If that leaves a draft, it withholds just the references
// that it lists. The proofreader finds nothing else wrong.
pub fn Sample.expect_honesty_within(self, pass_limit: Int) -> Layout {
  match settle.lay_out(@book, Options { ..@options, pass_limit }, galley => @measure(galley)) {
    :settled(layout) => {
      expect layout.passes <= pass_limit
      expect proofreader.mistakes(layout.pages, @options.one_sided) == []
      layout
    }
    :unsettled(draft, unsettled) => {
      expect draft.passes == pass_limit and not unsettled.is_empty()
      expect proofreader.mistakes(draft.pages, @options.one_sided)
        == List<Text>.filled(unsettled.size, "withheld")
      expect draft.references
          .filter(each => each.text.trim_start().starts_with("?"))
          .map(each => (each.source, each.at.piece))
        == unsettled.map(each => (each.source, each.piece))
      draft
    }
  }
}
