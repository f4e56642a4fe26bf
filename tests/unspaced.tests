import settle { Options, Outcome, Source }

fn options_for(seed: Int) -> Options {
  Options { page_height: 1 + seed % 5, fewest_lines_at_break: seed % 3 }
}

fn laid_out(seed: Int) -> Outcome { settle.lay_out(make(seed), options_for(seed), measure) }

test "a book settles wherever its lines may end" { expect laid_out(each(0..1000)) is :settled(_) }

test "each target is on the page where its name is printed" {
  layout = match laid_out(each(0..1000)) {
    :settled(finished) => finished
    :unsettled(draft, _) => draft
  }

  for name, page in layout.targets {
    expect layout.pages[page].lines.any(line => line.text.contains(name))
  }
}

test "each block is last measured as it's printed, even if its room was filled first" {
  seed = each(0..200)
  var latest = Map<Source, Galley>()
  outcome = settle.lay_out(make(seed), options_for(seed), galley => {
    latest[galley.source] = galley
    measure(galley)
  })

  expect outcome is :settled(layout) and layout.blocks == latest.values()
}
