import settle { Options, Page, Source }
import ./plain { settled }
import ./proofreader
import ./samples { Sample }

type Paragraphs = Int where 1 <= it <= 60
type PageHeight = Int where 2 <= it <= 9
type FewPasses = Int where 1 <= it <= 4

fn small_book(seed: u32, paragraphs: Paragraphs) -> Book {
  make(seed, Plan { paragraphs, longest_paragraph: 20, has_chapters: seed % 2 == 0 })
}

fn sample(take book: Book, page_height: Size) -> Sample {
  Sample { book, options: Options { page_height }, measure: measure(_, 30) }
}

test "a book settles, and a proofreader finds nothing wrong" (
  seed: u32,
  paragraphs: Paragraphs,
  page_height: PageHeight,
) {
  expect proofreader.mistakes(sample(small_book(seed, paragraphs), page_height).layout().pages)
    .is_empty()
}

test "many of these books cycle, and each of those settles" {
  var cycled = 0
  for seed in 0..100 {
    layout = sample(small_book(u32(seed), 60), 4).layout()
    expect proofreader.mistakes(layout.pages).is_empty()
    if layout.blocks.any(block => block.spans.any(span => span.room_for.size > 0)) { cycled += 1 }
  }

  expect cycled >= 20
}

test "the proofreader notices wrong numbers, and spreads that have shifted" {
  pages = sample(small_book(1, 60), 4).layout().pages
  relabeled = proofreader.mistakes(pages.map(page => Page { ..page, label: "0" }))
  expect relabeled.any(note => note.ends_with(`should be "on page 0"`))
  expect relabeled.any(note => note.ends_with(`should be "0"`))

  shifted = proofreader.mistakes([Page { label: "0", side: :right, lines: [] }] + pages)
  expect shifted.any(note => note.starts_with(`"on the facing page" should be`))
}

test "a draft withholds just the references that it lists, and the rest are right" (
  seed: u32,
  paragraphs: Paragraphs,
  pass_limit: FewPasses,
) {
  _ = sample(small_book(seed, paragraphs), 4).expect_honesty_within(pass_limit)
}

test "the pages hold each block as it was last measured, and none is measured for nothing" (
  seed: u32,
  paragraphs: Paragraphs,
  page_height: PageHeight,
) {
  var latest = Map<Source, Galley>(), repeats = 0
  layout = settled(small_book(seed, paragraphs), Options { page_height }, galley => {
    if latest.get(galley.source)?.text == galley.text { repeats += 1 }
    latest[galley.source] = galley
    measure(galley, 30)
  })

  expect repeats == 0 and layout.blocks == latest.values()

  lines = layout.pages.flat_map(page => page.lines)
  expect lines.map(line => line.text).join("") == layout.blocks.map(block => block.text).join("")
  expect lines.map(line => Line { end: line.end, height: line.height })
    == layout.blocks.flat_map(block => measure(block, 30))

  for page in layout.pages {
    var bottom = 0
    for line in page.lines {
      expect line.top >= bottom
      bottom = line.top + line.height
    }

    expect bottom <= page_height
  }
}

// Every field is generated here, so blocks and wordings can be empty, and rules can conflict.
test "an odd book settles too" (blocks: List<Block>, front: u8, page_height: PageHeight) {
  var all = copy blocks, targets = 0
  for edit block in all {
    for edit piece in block.pieces {
      if piece is :target(_) {
        piece = :target("{targets}")
        targets += 1
      }
    }
  }

  all.push(Block { pieces: [:target("{targets}")] })
  for at, edit block in all {
    for edit piece in block.pieces {
      if edit piece is :reference(reference) { reference.target = "{at % (targets + 1)}" }
    }
  }

  split = Int(front) % (all.size + 1)
  layout = sample(Book { front: copy all[..split], body: copy all[split..] }, page_height).layout()
  expect layout.targets.size == targets + 1
}
