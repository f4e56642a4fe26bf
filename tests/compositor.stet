// A slow, plain way to put measured blocks on pages, written from NOTES.md. It ties lines into
// bundles first and then places each bundle, where the package decides a line at a time.

import settle { Block, Book, Galley, Line, Options, Source, Start }

pub data Spot { page: Int, top: Int }

type Slug { space: Size, height: Size }

// Lines that belong on one page.
type Bundle { start: Start, slugs: List<Slug> }

// Returns where each line belongs, in reading order.
pub fn spots(
  book: Book,
  options: Options,
  galleys: [Galley],
  measure: fn(Galley) -> List<Line>,
) -> List<Spot> {
  var placed = List<Spot>(), page = 0, bottom = 0
  for bundle in bundles_of(book, options, galleys, measure) {
    fits = bottom + bundle.slugs.sum(slug => slug.space + slug.height) <= options.page_height
    for at, slug in bundle.slugs {
      var top = bottom + slug.space
      if placed.is_empty() {
        top = 0
      } else if at == 0 and (bundle.start is not :anywhere or not fits) {
        page += 1
        if bundle.start is :right_page { page = page.round_up(2) }
        top = 0
      } else if top + slug.height > options.page_height {
        page += 1
        top = 0
      }

      placed.push(Spot { page, top })
      bottom = top + slug.height
    }
  }

  placed
}

fn bundles_of(
  book: Book,
  options: Options,
  galleys: [Galley],
  measure: fn(Galley) -> List<Line>,
) -> List<Bundle> {
  var bundles = List<Bundle>(), is_tied = false
  for galley in galleys {
    block = block_at(book, galley.source)
    lines = measure(galley)
    for at, line in lines {
      start = if at == 0 { block.start } else { Start.anywhere }
      if not is_tied or start is not :anywhere { bundles.push(Bundle { start, slugs: [] }) }

      space = if at == 0 { block.space_before } else { 0 }
      bundles[bundles.size - 1].slugs.push(Slug { space, height: line.height })

      (above, below) = (lines[..at + 1], lines[at + 1..])
      fewest = options.fewest_lines_at_break
      is_tied = block.keep_together or above.size < fewest or below.size < fewest
    }

    is_tied = block.keep_with_next
  }

  bundles
}

fn block_at(book: Book, source: Source) -> Block {
  match source {
    :front(at) => book.front[at]
    :body(0) => Block { ..book.body[0], start: :right_page }
    :body(at) => book.body[at]
    :contents(_) => Block { pieces: [], keep_together: true }
  }
}
