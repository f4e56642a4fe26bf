import settle { Options, Outcome, Source }
import ./samples { Sample }

fn options_for(seed: Int) -> Options {
  Options { page_height: 1 + seed % 5, fewest_lines_at_break: seed % 3 }
}

fn laid_out(seed: Int) -> Outcome { settle.lay_out(make(seed), options_for(seed), measure) }

test "a book settles wherever its lines may end" { expect laid_out(each(0..1000)) is :settled(_) }

test "each target is on the page where its name is printed" {
  layout = match laid_out(each(0..1000)) {
    :settled(finished) => finished
    :unsettled(draft, _) => draft
  }

  for name, page in layout.targets {
    expect layout.pages[page].lines.any(line => line.text.contains(name))
  }
}

test "each line is where a plain compositor would put it, even one that has only room" {
  seed = each(0..1000)
  Sample { book: make(seed), options: options_for(seed), measure }.expect_plain_paging()
}

test "each block is last measured as it's printed, even if its room was filled first" {
  seed = each(0..200)
  var latest = Map<Source, Galley>()
  outcome = settle.lay_out(make(seed), options_for(seed), galley => {
    latest[galley.source] = galley
    measure(galley)
  })

  expect outcome is :settled(layout) and layout.blocks == latest.values()
}

fn see_map(take alternatives: List<Wording>) -> Piece {
  :reference(Reference { target: "map", before: " on page ", alternatives })
}

// The target is on page 2 while the last reference has text. While that has none, page 2 ends with
// its room, and the target goes with what's printed on page 3.
test "a target before an empty wording at the end of a page can leave a draft" {
  silent = Wording { when: :same_page, text: "" }
  pieces: List<Piece> = [
    see_map([Wording { when: :next_page, text: "y" }]),
    :text("xxxx"),
    :target("map"),
    see_map([silent, Wording { when: :next_page, text: "yy" }]),
    see_map([silent, Wording { when: :overleaf, text: " yyyyyyy" }]),
    :text("x".repeat(19)),
  ]

  (pass_limit, label) = each((49, "3"), (50, "2"))
  options = Options { page_height: 1, fewest_lines_at_break: 1, pass_limit }
  outcome = settle.lay_out(Book { body: [Block { pieces }] }, options, measure)
  :unsettled(draft, unsettled) = outcome else panic("the book settled")
  expect draft.targets.get("map") is some(page) and draft.pages[page].label == label
  expect unsettled.any(each => each.piece == 4)
}
