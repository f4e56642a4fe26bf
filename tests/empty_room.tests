// Blocks whose last line has nothing but room, for a wording that may have no text.

import random { Rng }
import settle { Block, Book, Galley, Line, Options, Reference, Relation, Wording }
import ./plain { printed, settled, wrapped }
import ./samples { Sample }

fn measure(galley: Galley) -> List<Line> { wrapped(galley, 10) }

const see_a = Reference {
  target: "a",
  before: "(page ",
  after: ")",
  alternatives: [Wording { when: :previous_page, text: "" }],
}

const counting = Block { pieces: [:target("a"), :text("one\ntwo\nthree "), :reference(see_a)] }
const two = Block { pieces: [:text("Two")], start: :right_page }

test "a last line of empty room doesn't get a sheet to itself" {
  first =
    each(Block { ..counting, keep_together: true }, Block { ..counting, floats: true }, counting)
  options = Options { page_height: 3, one_sided: true, fewest_lines_at_break: each(2, 1, 0, 4) }
  expect printed(settled(Book { body: [first, two] }, options, measure))
    == ["one|two", "three |", "Two"]
}

test "a last line of empty room is held on both sides of the paper too" {
  options = Options { page_height: 3, fewest_lines_at_break: 1 }
  expect printed(settled(Book { body: [counting, two] }, options, measure))
    == ["one|two", "three |", "Two"]
}

test "a last line that has other text beside its room isn't held" {
  book = Book { body: [Block { pieces: counting.pieces + [:text(".")] }, two] }
  options = Options { page_height: 3, one_sided: true, fewest_lines_at_break: 1 }
  expect printed(settled(book, options, measure)) == ["one|two|three ", ".", "Two"]
}

test "a last line that has a space beside its room isn't held, and can get a sheet to itself" {
  book = Book { body: [Block { pieces: counting.pieces + [:text(" ")] }, two] }
  options = Options { page_height: 3, one_sided: true, fewest_lines_at_break: 1 }
  expect printed(settled(book, options, measure)) == ["one|two|three ", " ", "Two"]
}

test "a last line of empty room isn't held to a line that it can't share a page with" {
  block = Block { pieces: [:target("a"), :text("three "), :reference(see_a)] }
  options = Options { page_height: 1, one_sided: true, fewest_lines_at_break: 1 }
  expect printed(settled(Book { body: [block] }, options, measure)) == ["three ", ""]
}

// Each paragraph has some words, and ends in a reference to itself or a neighbor.
fn paragraph(edit rng: Rng, number: Int, count: Int) -> Block {
  var alternatives = List<Wording>()
  for when in Relation.all {
    if rng.chance(0.4) { alternatives.push(Wording { when, text: "" }) }
  }

  target = "{(number + rng.between(-1, 1)).floor_mod(count)}"
  Block {
    pieces: [
      :target("{number}"),
      :text("word ".repeat(rng.between(1, 12))),
      :reference(Reference { ..see_a, target, alternatives }),
    ],
    start: if rng.chance(0.3) { :right_page } else { :anywhere },
    keep_together: rng.chance(0.3),
    keep_with_next: rng.chance(0.2),
    floats: rng.chance(0.2),
  }
}

fn sample(seed: Int) -> Sample {
  var rng = random.new(seed)
  count = rng.between(1, 12)
  Sample {
    book: Book { body: List.filled_by(count, number => paragraph(edit rng, number, count)) },
    options: Options {
      page_height: rng.between(2, 5),
      fewest_lines_at_break: rng.below(5),
      one_sided: true,
    },
    measure,
  }
}

test "every sheet has something printed on it, if every block has words and none has a picture" {
  for page in sample(each(0..2000)).layout().pages {
    expect page.lines.any(line => not line.text.is_blank())
  }
}

test "each line of a book with empty wordings is where a plain compositor would put it" {
  sample(each(0..2000)).expect_plain_paging()
}
