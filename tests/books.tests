import settle { Layout, Options, Page, Source }
import ./proofreader

type Paragraphs = Int where 1 <= it <= 60
type PageHeight = Int where 2 <= it <= 9
type FewPasses = Int where 1 <= it <= 4

fn small_book(seed: u32, paragraphs: Paragraphs) -> Book {
  make(seed, Plan { paragraphs, longest_paragraph: 20, has_chapters: seed % 2 == 0 })
}

fn settled(book: Book, page_height: Size) -> Layout {
  outcome = settle.lay_out(book, Options { page_height }, galley => measure(galley, 30))
  :settled(layout) = outcome else panic("the book didn't settle")
  layout
}

test "a book settles, and a proofreader finds nothing wrong" (
  seed: u32,
  paragraphs: Paragraphs,
  page_height: PageHeight,
) {
  expect proofreader.mistakes(settled(small_book(seed, paragraphs), page_height).pages).is_empty()
}

test "many of these books cycle, and each of those settles" {
  var cycled = 0
  for seed in 0..100 {
    layout = settled(small_book(u32(seed), 60), 4)
    expect proofreader.mistakes(layout.pages).is_empty()
    if layout.blocks.any(block => block.spans.any(span => span.room_for.size > 0)) { cycled += 1 }
  }

  expect cycled >= 20
}

test "the proofreader notices wrong numbers, and spreads that have shifted" {
  pages = settled(small_book(1, 60), 4).pages
  relabeled = proofreader.mistakes(pages.map(page => Page { ..page, label: "0" }))
  expect relabeled.any(note => note.ends_with(`should be "on page 0"`))
  expect relabeled.any(note => note.ends_with(`should be "0"`))

  shifted = proofreader.mistakes([Page { label: "0", side: :right, lines: [] }] + pages)
  expect shifted.any(note => note.starts_with(`"on the facing page" should be`))
}

test "a draft withholds just the references that it lists, and the rest are right" (
  seed: u32,
  paragraphs: Paragraphs,
  pass_limit: FewPasses,
) {
  options = Options { page_height: 4, pass_limit }
  match settle.lay_out(small_book(seed, paragraphs), options, galley => measure(galley, 30)) {
    :settled(layout) =>
      expect layout.passes <= pass_limit and proofreader.mistakes(layout.pages).is_empty()
    :unsettled(draft, unsettled) => {
      expect draft.passes == pass_limit and not unsettled.is_empty()
      expect proofreader.mistakes(draft.pages) == List<Text>.filled(unsettled.size, "withheld")
      expect draft.references
          .filter(each => each.text.trim_start().starts_with("?"))
          .map(each => (each.source, each.at.piece))
        == unsettled.map(each => (each.source, each.piece))
    }
  }
}

test "the pages hold each block as it was last measured, and none is measured for nothing" (
  seed: u32,
  paragraphs: Paragraphs,
  page_height: PageHeight,
) {
  var latest = Map<Source, Galley>(), repeats = 0
  outcome = settle.lay_out(small_book(seed, paragraphs), Options { page_height }, galley => {
    if latest.get(galley.source)?.text == galley.text { repeats += 1 }
    latest[galley.source] = galley
    measure(galley, 30)
  })

  :settled(layout) = outcome else panic("the book didn't settle")
  expect repeats == 0 and layout.blocks == latest.values()

  lines = layout.pages.flat_map(page => page.lines)
  expect lines.map(line => line.text).join("") == layout.blocks.map(block => block.text).join("")
  expect lines.map(line => Line { end: line.end, height: line.height })
    == layout.blocks.flat_map(block => measure(block, 30))

  for page in layout.pages {
    var bottom = 0
    for line in page.lines {
      expect line.top >= bottom
      bottom = line.top + line.height
    }

    expect bottom <= page_height
  }
}

// Every field is generated here, so blocks and wordings can be empty, and rules can conflict.
test "an odd book settles too" (blocks: List<Block>, front: u8, page_height: PageHeight) {
  var all = copy blocks, targets = 0
  for edit block in all {
    for edit piece in block.pieces {
      if piece is :target(_) {
        piece = :target("{targets}")
        targets += 1
      }
    }
  }

  all.push(Block { pieces: [:target("{targets}")] })
  for at, edit block in all {
    for edit piece in block.pieces {
      if edit piece is :reference(reference) { reference.target = "{at % (targets + 1)}" }
    }
  }

  split = Int(front) % (all.size + 1)
  layout = settled(Book { front: copy all[..split], body: copy all[split..] }, page_height)
  expect layout.targets.size == targets + 1
}
