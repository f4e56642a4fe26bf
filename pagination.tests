import ./book { Block, Book }
import ./choice { Choice }
import ./galley { Line }
import ./wording { Reference }

const options = Options { page_height: 4 }

// Each byte takes a line, so a block of "abc" is three lines tall. Every reference takes two.
fn settings_of(manuscript: Manuscript) -> List<Setting> {
  manuscript.passages.map(passage => {
    galley =
      setting.compose(passage, List.filled(passage.end_link - passage.first_link, Choice("rr")))
    Setting(galley, List.filled_by(galley.text.size, at => Line { end: at + 1, height: 1 }))
  })
}

fn paginated(book: Book) -> Pagination {
  manuscript = Manuscript(book)
  Pagination(manuscript, settings_of(manuscript), options)
}

// The page of each line, with a space between blocks.
fn pages_of(body: List<Block>) -> Text {
  blocks = paginated(Book { body }).positions
  blocks.map(lines => lines.map(line => "{line.page}").join("")).join(" ")
}

fn tall(lines: Size) -> Block { Block { pieces: [:text("x".repeat(lines))] } }

test "a block isn't split so as to leave one line by itself" {
  expect pages_of([tall(2), tall(4)]) == "00 0011"
  expect pages_of([tall(3), tall(4)]) == "000 1111"
  expect pages_of([tall(5)]) == "00011"
}

test "a block can be kept whole, or with the next one" {
  expect pages_of([tall(2), Block { ..tall(4), keep_together: true }]) == "00 1111"
  expect pages_of([tall(2), Block { ..tall(1), keep_with_next: true }, tall(2)]) == "00 1 11"
}

test "a block can ask for a new page, even after one that's kept with it" {
  heading = Block { ..tall(1), keep_with_next: true }
  expect pages_of([heading, Block { ..tall(1), start: :new_page }]) == "0 1"
  expect pages_of([heading, Block { ..tall(1), start: :right_page }]) == "0 2"
}

test "a left-hand page is left blank only to reach a right-hand one" {
  on_new_page = Block { ..tall(1), start: :new_page }
  on_right_page = Block { ..tall(1), start: :right_page }
  expect pages_of([on_right_page, on_right_page, on_new_page, on_right_page]) == "0 2 3 4"
}

test "the space before a block comes only above its first line" {
  expect pages_of([tall(1), Block { ..tall(2), space_before: 1 }, tall(1)]) == "0 00 1"
}

fn page_counts(front: Size, body: Size) -> (Size, Size) {
  book = Book { front: List.filled(front, tall(4)), body: List.filled(body, tall(4)) }
  pagination = paginated(book)
  (pagination.front_pages, pagination.page_count)
}

// The body begins on a right-hand page, and a blank page before it belongs to the front matter.
test page_counts {
  0, 0 => (0, 0)
  0, 1 => (0, 1)
  1, 0 => (1, 1)
  1, 1 => (2, 3)
  2, 1 => (2, 3)
}

test "a reference and its target are found inside blocks that run over pages" {
  manuscript = Manuscript(Book {
    body: [
      Block { pieces: [:text("xxx"), :reference(Reference { target: "a" }), :text("xxx")] },
      Block { pieces: [:text("xxxx"), :target("a"), :text("xxxx")] },
    ],
  })

  settings = settings_of(manuscript)
  sightline =
    Pagination(manuscript, settings, options).sightline(manuscript.links[0], manuscript, settings)
  expect sightline == Sightline { first_page: 0, last_page: 1, target_page: 3 }
}
