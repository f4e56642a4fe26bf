// Table rows, which are measured as one line, and may be too tall for a page in some wordings.

import random { Rng }
import settle { Block, Book, Galley, Line, Options, Outcome, Reference, Wording }
import ./plain { printed, settled, wrapped }

// A row is as tall as its text would be if it were wrapped.
fn measure(galley: Galley) -> List<Line> {
  height = wrapped(galley, 20).size
  [Line { end: galley.text.size, height }]
}

fn laid_out(body: List<Block>) -> Outcome {
  settle.lay_out(Book { body }, Options { page_height: 1 }, measure)
}

const see_row = Reference {
  target: "row",
  before: "on page ",
  alternatives: [Wording { when: :same_page, text: "here" }],
}

const row_one = Block { pieces: [:target("row"), :text("Row one of it, "), :reference(see_row)] }

test "a row isn't refused if its true wording fits" {
  expect laid_out([row_one]) is :settled(layout) and printed(layout) == ["Row one of it, here"]
}

const one_pass = Options { page_height: 1, pass_limit: 1 }

test "a book settles in one pass if its shortest wordings are needed, and are true" {
  var texts = List<Text>()
  layout = settled(Book { body: [row_one] }, one_pass, galley => {
    texts.push(galley.text)
    measure(galley)
  })

  expect layout.passes == 1 and printed(layout) == ["Row one of it, here"]
  expect texts == ["Row one of it, on page 00", "Row one of it, here"]
}

test "one pass leaves a draft if the first guess fits" {
  outcome = settle.lay_out(Book { body: [row_one] }, one_pass, plain.measure)
  :unsettled(draft, [only]) = outcome else panic("one pass isn't enough")
  expect printed(draft) == ["Row one of it, ??????????"]
  expect only.measured == "on page 00" and only.wanted == "here"
}

test "a row is refused if its true wording is too tall" {
  first = Block { pieces: [:text("Row one of it, "), :reference(see_row)] }
  second = Block { pieces: [:target("row"), :text("Row two")] }
  expect laid_out([first, second]) fails :taller_than_page(:body(0))
}

// The texts that are measured before a row is refused, if it's too tall in any wording.
fn tried(take row: Block) -> List<Text> {
  var texts = List<Text>()
  row.pieces.push(:target("row"))
  expect settle.lay_out(Book { body: [row] }, Options { page_height: 0 }, galley => {
    texts.push(galley.text)
    measure(galley)
  }) fails :taller_than_page(:body(0))

  texts
}

fn shortest_of(texts: [Str]) -> Text {
  alternatives = texts.map(text => Wording { when: :overleaf, text })
  tried(Block { pieces: [:reference(Reference { target: "row", before: "p.", alternatives })] })[1]
}

test "the shortest wording has the fewest bytes, and on a tie it's the first alternative" {
  expect shortest_of([]) == "p.1" and shortest_of(["over", "éé"]) == "p.1"
  expect shortest_of(["over", "ovr", "fwd"]) == "ovr"
  expect shortest_of(["ovr", ""]) == ""
}

test "a row with no reference is refused without being measured again" {
  expect tried(Block { pieces: [:text("Row")] }) == ["Row"]
}

// The pages call for " on page 1 too" or for " overleaf", but never for a mixture.
test "a row isn't refused for a text that's only tried in its room" {
  number = Reference {
    ..see_row,
    before: " on page ",
    alternatives: [Wording { when: :overleaf, text: "" }],
  }

  word = Reference {
    ..see_row,
    alternatives: [
      Wording { when: :overleaf, text: " overleaf" },
      Wording { when: :same_page, text: " too" },
    ],
  }

  book = Book {
    body: [
      Block { pieces: [:text("See"), :reference(number), :reference(word)] },
      Block { pieces: [:target("row"), :text("Row")] },
    ],
  }

  outcome = settle.lay_out(book, Options { page_height: 2 }, galley => {
    has_number = galley.text.contains("page")
    height = if not has_number { 1 } else if galley.text.contains("overleaf") { 3 } else { 2 }
    [Line { end: galley.text.size, height }]
  })

  expect outcome is :settled(layout) and printed(layout) == ["See overleaf", "Row"]
}

// A made-up row, and what it should say. Each row takes a page, so that's known from the start.
data Row { block: Block, text: Text }

fn row(edit rng: Rng, number: Int, count: Int) -> Row {
  var text = "x".repeat(rng.below(12))
  var block = Block { pieces: [:target("{number}"), :text(text)] }
  for _ in 0..rng.below(3) {
    cited = if rng.chance(0.5) { number } else { rng.below(count) }
    (before, here) = (" " + "p".repeat(rng.below(9)), " " + "h".repeat(rng.below(9)))
    alternatives: List<Wording> = [Wording { when: :same_page, text: here }]
    block.pieces.push(:reference(Reference { target: "{cited}", before, alternatives }))
    text.add(if cited == number { here } else { "{before}{cited + 1}" })
  }

  Row { block, text }
}

test "a table is refused just if a row's true wording is too tall" {
  var rng = random.new(each(0..1000))
  count = rng.between(1, 12)
  rows = List.filled_by(count, number => row(edit rng, number, count))
  book = Book { body: rows.map(made => made.block) }
  outcome = settle.lay_out(book, Options { page_height: 1 }, galley => {
    [Line { end: galley.text.size, height: if galley.text.size > 20 { 2 } else { 1 } }]
  }) catch problem {
    expect problem is :taller_than_page(:body(at)) and rows[at].text.size > 20
    return
  }

  expect rows.all(made => made.text.size <= 20)
  expect outcome is :settled(layout) and printed(layout) == rows.map(made => made.text)
}
