// A slow, plain way to put measured blocks on pages, written from NOTES.md and README.md. It ties
// lines into bundles first and then places each bundle, where the package decides a line at a time.

import settle { Block, Book, Galley, Layout, Line, Options, Source, Start }
import ./plain { with_text }

pub data Spot { block: Int, page: Int, top: Int }

// A block that floats. `needs` has the room that each of its lines needs on its page.
type Plate { block: Int, space: Size, heights: List<Size>, needs: List<Int> }

// A line of text, and the `plates` that come straight after it in the book. The first line of a
// block that's kept together has the height of the `whole` block.
type Slug {
  block: Int,
  space: Size,
  height: Size,
  need: Int,
  whole: Int?,
  plates: List<Plate> = [],
}

// Lines that belong on one page.
type Bundle { start: Start, slugs: List<Slug> }

// The front matter or the body. Its `plates` have no text before them.
type Matter { plates: List<Plate> = [], bundles: List<Bundle> = [] }

// Returns where each line was printed, in reading order.
pub fn spots_in(layout: Layout) -> List<Spot> {
  var found = List<Spot>()
  for page, printed in layout.pages {
    found.append(printed.lines.map(line => Spot { block: line.block, page, top: line.top }))
  }

  found
}

// Returns where each line belongs, in reading order.
pub fn spots(
  book: Book,
  options: Options,
  galleys: [Galley],
  measure: fn(Galley) -> List<Line>,
) -> List<Spot> {
  body = galleys.find_where(galley => galley.source is :body(_)) else galleys.size
  var stone = Stone {
    page_height: options.page_height,
    one_sided: options.one_sided,
    fewest: options.fewest_lines_at_break,
  }

  for (first, end) in [(0, body), (body, galleys.size)] {
    matter = matter_of(book, options, galleys[..end], first, measure)
    stone.waiting = matter.plates
    parts = matter.bundles.flat_map(bundle => parts_of(bundle, options.page_height))
    for at, part in parts { stone.set(part, parts[at + 1..]) }
    stone.end_chapter(:right_page)
  }

  stone.spots
}

// Where the pages are made up. Nothing more goes on a page once it's no longer open.
type Stone {
  page_height: Size,
  one_sided: Bool,
  fewest: Size,
  spots: List<Spot> = [],
  page: Int = -1,
  is_open: Bool = false,
  bottom: Int = 0,
  at_foot: List<Plate> = [],
  waiting: List<Plate> = [],
}

fn Stone.set(edit self, bundle: Bundle, later: [Bundle]) {
  if bundle.start is not :anywhere { @end_chapter(bundle.start) }

  height = bundle.height()
  if @is_open and bundle.slugs[0].space + height <= @room() {
    @bottom += bundle.slugs[0].space
  } else {
    @turn_page()
    while not @is_empty() and (height > @room() or @would_strand(bundle, later)) { @turn_page() }
  }

  for at, slug in bundle.slugs {
    space = if at == 0 { 0 } else { slug.space }
    if space + slug.need > @room() { @turn_page() } else { @bottom += space }
    @put(slug.block, slug.height)
  }

  for plate in bundle.slugs.flat_map(slug => slug.plates) {
    if @waiting.is_empty() and plate.space + plate.heights.sum() <= @room() {
      @at_foot.push(plate)
    } else {
      @waiting.push(plate)
    }
  }
}

fn Bundle.height(self) -> Int {
  @slugs.sum(slug => slug.space + slug.height) - @slugs[0].space
}

// Whether too few lines of the bundle's first block would go on this page, with more to follow.
fn Stone.would_strand(self, bundle: Bundle, later: [Bundle]) -> Bool {
  block = bundle.slugs[0].block
  var lines = bundle.slugs.count(slug => slug.block == block), used = bundle.height()
  for next in later {
    if next.slugs[0].block != block { break }

    used += next.height()
    if used > @room() { return lines < @fewest }
    lines += next.slugs.count(slug => slug.block == block)
  }

  false
}

fn Stone.end_chapter(edit self, next: Start) {
  while not @waiting.is_empty() { @turn_page() }
  @close_page()
  if next is :right_page and not @one_sided and @page % 2 == 0 { @page += 1 }
}

fn Stone.turn_page(edit self) {
  @close_page()
  @page += 1
  @is_open = true
  @bottom = 0

  while not @waiting.is_empty() and (@is_empty() or @waiting[0].heights.sum() <= @room()) {
    plate = @waiting.remove(0)
    for at, height in plate.heights {
      if plate.needs[at] > @room() {
        @page += 1
        @bottom = 0
      }

      @put(plate.block, height)
    }

    @bottom += plate.space
  }
}

fn Stone.close_page(edit self) {
  @bottom += @room()
  for plate in replace(edit @at_foot, []) {
    @bottom += plate.space
    for height in plate.heights { @put(plate.block, height) }
  }

  @is_open = false
}

fn Stone.put(edit self, block: Int, height: Size) {
  @spots.push(Spot { block, page: @page, top: @bottom })
  @bottom += height
}

fn Stone.is_empty(self) -> Bool { @spots.last()?.page != @page }

fn Stone.room(self) -> Int {
  @page_height - @bottom - @at_foot.sum(plate => plate.space + plate.heights.sum())
}

// Ties up the galleys from `first` on.
fn matter_of(
  book: Book,
  options: Options,
  galleys: [Galley],
  first: Size,
  measure: fn(Galley) -> List<Line>,
) -> Matter {
  var matter = Matter {}, is_tied = false
  for index in first..galleys.size {
    block = block_at(book, galleys[index].source)
    lines = measure(galleys[index])
    heights = lines.map(line => line.height)
    var needs: List<Int> = heights.map(height => Int(height))
    if (block.floats or block.keep_together) and heights.sum() > options.page_height {
      join_last(edit needs, heights.last_items(options.fewest_lines_at_break), options.page_height)
    }

    holds_last = lines.size > 1
      and heights.last_items(2).sum() <= options.page_height
      and ends_in_empty_room(galleys[index], measure)
    if holds_last {
      join_last(edit needs, heights.last_items(2), options.page_height)
    }

    if block.floats {
      matter.add_plate(Plate { block: index, space: block.space_before, heights, needs })
      continue
    }

    for at, height in heights {
      start = if at == 0 { block.start } else { Start.anywhere }
      if not is_tied or start is not :anywhere { matter.bundles.push(Bundle { start, slugs: [] }) }

      space = if at == 0 { block.space_before } else { 0 }
      whole: Int? = if at == 0 and block.keep_together { heights.sum() } else { none }
      edit bundle = matter.bundles[matter.bundles.size - 1]
      bundle.slugs.push(Slug { block: index, space, height, need: needs[at], whole })

      (above, below) = (lines[..at + 1], lines[at + 1..])
      fewest = options.fewest_lines_at_break
      is_tied = block.keep_together
        or above.size < fewest
        or below.size < fewest
        or (holds_last and below.size == 1)
    }

    is_tied = block.keep_with_next
  }

  matter
}

// Whether a block's last line has text while its rooms are filled, and none once they're emptied.
fn ends_in_empty_room(galley: Galley, measure: fn(Galley) -> List<Line>) -> Bool {
  var filled = copy galley, emptied = copy galley
  for piece, span in galley.spans {
    if span.room_for.has("") and span.room_for.max_by(text => text.size) is some(longest) {
      filled = with_text(filled, piece, longest)
      emptied = with_text(emptied, piece, "")
    }
  }

  filled != emptied and has_text_last(measure(filled)) and not has_text_last(measure(emptied))
}

fn has_text_last(lines: [Line]) -> Bool { lines[lines.size - 1].end > lines[lines.size - 2].end }

// The first of these last lines needs room for them all, if they'd fit on a page.
fn join_last(edit needs: List<Int>, last: [Size], page_height: Size) {
  if last.size > 0 and last.sum() <= page_height { needs[needs.size - last.size] = last.sum() }
}

fn Matter.add_plate(edit self, take plate: Plate) {
  if @bundles.is_empty() { return @plates.push(plate) }

  edit slugs = @bundles[@bundles.size - 1].slugs
  slugs[slugs.size - 1].plates.push(plate)
}

// Imagines the bundle filling pages from the top of an empty one, and unties it before each block
// that's kept together and would fit on an empty page, but not in what's left of this one.
fn parts_of(bundle: Bundle, page_height: Size) -> List<Bundle> {
  var parts: List<Bundle> = [Bundle { start: bundle.start, slugs: [] }], bottom = 0
  for at, slug in bundle.slugs {
    left = page_height - bottom - slug.space
    is_untied = at > 0 and slug.whole is some(whole) and left < whole <= page_height
    if is_untied { parts.push(Bundle { start: :anywhere, slugs: [] }) }
    parts[parts.size - 1].slugs.push(slug)

    is_at_top = at == 0 or is_untied or slug.need > left
    bottom = if is_at_top { slug.height } else { bottom + slug.space + slug.height }
  }

  parts
}

fn block_at(book: Book, source: Source) -> Block {
  match source {
    :front(at) => book.front[at]
    :body(at) => book.body[at]
    :contents(_) => Block { pieces: [], keep_together: true }
  }
}
