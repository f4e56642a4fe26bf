import settle { Options, Outcome }

fn laid_out(seed: Int) -> Outcome {
  options = Options { page_height: 1 + seed % 5, fewest_lines_at_break: seed % 3 }
  settle.lay_out(make(seed), options, measure)
}

test "a book settles wherever its lines may end" { expect laid_out(each(0..1000)) is :settled(_) }

test "each target is on the page where its name is printed" {
  layout = match laid_out(each(0..1000)) {
    :settled(finished) => finished
    :unsettled(draft, _) => draft
  }

  for name, page in layout.targets {
    expect layout.pages[page].lines.any(line => line.text.contains(name))
  }
}
