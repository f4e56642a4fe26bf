// Blocks whose last line has nothing but room, for a wording that may have no text.

import settle { Block, Book, Galley, Layout, Line, Options, Piece, Reference, Wording }
import ./plain { printed }

fn measure(galley: Galley) -> List<Line> { settle.wrap(galley, 10, 1, text => text.char_count()) }

fn settled(book: Book, options: Options) -> Layout {
  :settled(layout) = settle.lay_out(book, options, measure) else panic("the book didn't settle")
  layout
}

const see_a = Reference {
  target: "a",
  before: "(page ",
  after: ")",
  alternatives: [Wording { when: :previous_page, text: "" }],
}

const counting = Block { pieces: [:target("a"), :text("one\ntwo\nthree "), :reference(see_a)] }
const two = Block { pieces: [:text("Two")], start: :right_page }

test "a last line of empty room doesn't get a sheet to itself" {
  first =
    each(Block { ..counting, keep_together: true }, Block { ..counting, floats: true }, counting)
  options = Options { page_height: 3, one_sided: true, fewest_lines_at_break: each(2, 1, 0, 4) }
  expect printed(settled(Book { body: [first, two] }, options)) == ["one|two", "three |", "Two"]
}

test "a last line of empty room is held on both sides of the paper too" {
  options = Options { page_height: 3, fewest_lines_at_break: 1 }
  expect printed(settled(Book { body: [counting, two] }, options)) == ["one|two", "three |", "Two"]
}

test "a last line that has other text beside its room isn't held" {
  book = Book { body: [Block { pieces: counting.pieces + [:text(".")] }, two] }
  options = Options { page_height: 3, one_sided: true, fewest_lines_at_break: 1 }
  expect printed(settled(book, options)) == ["one|two|three ", ".", "Two"]
}

test "a last line of empty room isn't held to a line that it can't share a page with" {
  block = Block { pieces: [:target("a"), :text("three "), :reference(see_a)] }
  options = Options { page_height: 1, one_sided: true, fewest_lines_at_break: 1 }
  expect printed(settled(Book { body: [block] }, options)) == ["three ", ""]
}
