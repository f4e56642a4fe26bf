// A slow, plain way to put measured blocks on pages, written from NOTES.md. It ties lines into
// bundles first and then places each bundle, where the package decides a line at a time.

import settle { Block, Book, Galley, Layout, Line, Options, Source, Start }

pub data Spot { page: Int, top: Int }

// The first line of a block that's kept together has the height of the `whole` block.
type Slug { space: Size, height: Size, whole: Int? }

// Lines that belong on one page.
type Bundle { start: Start, slugs: List<Slug> }

// Returns where each line was printed, in reading order.
pub fn spots_in(layout: Layout) -> List<Spot> {
  var found = List<Spot>()
  for page, printed in layout.pages {
    found.append(printed.lines.map(line => Spot { page, top: line.top }))
  }

  found
}

// Returns where each line belongs, in reading order.
pub fn spots(
  book: Book,
  options: Options,
  galleys: [Galley],
  measure: fn(Galley) -> List<Line>,
) -> List<Spot> {
  var placed = List<Spot>(), page = 0, bottom = 0
  tied = bundles_of(book, options, galleys, measure)
  for bundle in tied.flat_map(each => parts_of(each, options.page_height)) {
    fits = bottom + bundle.slugs.sum(slug => slug.space + slug.height) <= options.page_height
    for at, slug in bundle.slugs {
      var top = bottom + slug.space
      if placed.is_empty() {
        top = 0
      } else if at == 0 and (bundle.start is not :anywhere or not fits) {
        page += 1
        if bundle.start is :right_page { page = page.round_up(2) }
        top = 0
      } else if top + slug.height > options.page_height {
        page += 1
        top = 0
      }

      placed.push(Spot { page, top })
      bottom = top + slug.height
    }
  }

  placed
}

fn bundles_of(
  book: Book,
  options: Options,
  galleys: [Galley],
  measure: fn(Galley) -> List<Line>,
) -> List<Bundle> {
  var bundles = List<Bundle>(), is_tied = false
  for galley in galleys {
    block = block_at(book, galley.source)
    lines = measure(galley)
    for at, line in lines {
      start = if at == 0 { block.start } else { Start.anywhere }
      if not is_tied or start is not :anywhere { bundles.push(Bundle { start, slugs: [] }) }

      space = if at == 0 { block.space_before } else { 0 }
      whole: Int? = if at == 0 and block.keep_together {
        lines.sum(each => each.height)
      } else {
        none
      }

      bundles[bundles.size - 1].slugs.push(Slug { space, height: line.height, whole })

      (above, below) = (lines[..at + 1], lines[at + 1..])
      fewest = options.fewest_lines_at_break
      is_tied = block.keep_together or above.size < fewest or below.size < fewest
    }

    is_tied = block.keep_with_next
  }

  bundles
}

// Imagines the bundle filling pages from the top of an empty one, and unties it before each block
// that's kept together and would fit on an empty page, but not in what's left of this one.
fn parts_of(bundle: Bundle, page_height: Size) -> List<Bundle> {
  var parts: List<Bundle> = [Bundle { start: bundle.start, slugs: [] }], bottom = 0
  for at, slug in bundle.slugs {
    left = page_height - bottom - slug.space
    is_untied = at > 0 and slug.whole is some(whole) and left < whole <= page_height
    if is_untied { parts.push(Bundle { start: :anywhere, slugs: [] }) }
    parts[parts.size - 1].slugs.push(slug)

    is_at_top = at == 0 or is_untied or slug.height > left
    bottom = if is_at_top { slug.height } else { bottom + slug.space + slug.height }
  }

  parts
}

fn block_at(book: Book, source: Source) -> Block {
  match source {
    :front(at) => book.front[at]
    :body(0) => Block { ..book.body[0], start: :right_page }
    :body(at) => book.body[at]
    :contents(_) => Block { pieces: [], keep_together: true }
  }
}
