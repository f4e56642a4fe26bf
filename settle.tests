import ./tests/plain { printed, settled, words, wrapped }

// These books have lines of 20 characters, and pages of two lines.
const options = Options { page_height: 2, fewest_lines_at_break: 1 }

fn measure(galley: Galley) -> List<Line> { wrapped(galley, 20) }
fn on_small_pages(book: Book) -> Layout { settled(book, options, measure) }

fn filler(lines: Size) -> List<Block> { List.filled(lines, words("filler")) }
fn target(name: Str) -> Block { Block { pieces: [:target(name), :text(name)] } }

fn ending_in(text: Str, reference: Reference) -> Block {
  Block { pieces: [:text(text), :reference(reference)] }
}

const see_map = Reference { target: "map" }

const see_map_nearby = Reference {
  ..see_map,
  alternatives: [Wording { when: :facing_page, text: "the facing page" }],
}

test "an empty book has no pages" { expect on_small_pages(Book {}).pages.is_empty() }

test "a reference names its target's page, in the front matter or the body" {
  finished = on_small_pages(Book {
    front: [ending_in("See ", see_map), target("preface")],
    body: filler(2) + [target("map"), ending_in("See ", Reference { target: "preface" })],
  })

  expect printed(finished) == ["See page 2|preface", "", "filler|filler", "map|See page i"]
}

test "the facing page is only the other page of the same spread" {
  cited = ending_in("See ", see_map_nearby)
  from_left = on_small_pages(Book { body: filler(3) + [cited, target("map")] })
  from_right = on_small_pages(Book { body: filler(1) + [cited, target("map")] })
  expect from_left.references[0].text == "the facing page"
  expect from_right.references[0].text == "page 2"
}

// The line has room for "page 99", but not for "page 100".
fn book_with_map_after(lines: Size) -> Book {
  Book { body: [ending_in("For more see ", see_map)] + filler(lines) + [target("map")] }
}

test "writing page 100 in place of page 99 can move the target again" {
  expect on_small_pages(book_with_map_after(196)).references[0].text == "page 99"

  finished = on_small_pages(book_with_map_after(199))
  expect printed(finished)[0] == "For more see page |101"
  expect printed(finished)[100] == "filler|map" and finished.pages[100].label == "101"

  moved = on_small_pages(book_with_map_after(198))
  expect moved.references[0].text == "page 101" and printed(moved)[100] == "map"
}

test "only a block whose reference changed is measured again" {
  var measured = List<Text>()
  var book = book_with_map_after(198)
  book.body.insert(1, ending_in("See ", Reference { target: "start" }))
  book.body.remove(2)
  book.body[0].pieces.insert(0, :target("start"))

  _ = lay_out(book, options, galley => {
    measured.push(galley.text)
    measure(galley)
  })

  expect measured[book.body.size..]
    == ["For more see page 100", "See page 1", "For more see page 101"]
}

test "at the pass limit, a reference that's still wrong is listed and isn't printed" {
  var book = book_with_map_after(198)
  book.front.push(Block { pieces: [:target("top"), :reference(Reference { target: "top" })] })

  outcome = lay_out(book, Options { ..options, pass_limit: 2 }, measure)
  :unsettled(draft, unsettled) = outcome else panic("two passes aren't enough")
  expect unsettled == [
    Unsettled {
      source: :body(0),
      piece: 1,
      target: "map",
      measured: "page 100",
      wanted: "page 101",
    },
  ]

  expect draft.references.map(reference => reference.text) == ["page i", "????????"]
  expect printed(draft)[2] == "For more see ?????|???"
  expect lay_out(book, Options { ..options, pass_limit: 3 }, measure) is :settled(_)
}

// The long wording pushes the map onto page 2.
test "a false wording with no text is listed, though the draft has no mark for it" {
  silent = Reference { ..see_map, alternatives: [Wording { when: :same_page, text: "" }] }
  long = Reference {
    ..see_map,
    alternatives: [Wording { when: :same_page, text: "just below, on this page" }],
  }

  book = Book { body: [ending_in("Map", silent), ending_in("", long), target("map")] }

  outcome = lay_out(book, Options { ..options, page_height: 3, pass_limit: 2 }, measure)
  :unsettled(draft, unsettled) = outcome else panic("two passes aren't enough")
  expect unsettled[0].measured == "" and unsettled[0].wanted == "page 2"
  expect draft.pages[0].lines[0].text == "Map"
}

// "The facing page" takes a second line, which pushes the map out of the spread. "Page 4" fits on
// one, which brings it back.
fn book_that_cycles() -> Book {
  Book { body: filler(2) + [ending_in("The map: ", see_map_nearby)] + filler(2) + [target("map")] }
}

test "a reference that keeps moving its target gets room for both wordings" {
  finished = on_small_pages(book_that_cycles())
  expect printed(finished) == ["filler|filler", "The map: |page 4", "filler|filler", "map"]
  expect finished.blocks[2].spans[1].room_for == ["the facing page", "page 4"]
}

test "a reference that's only swung by another's cycle gets no room" {
  var book = book_that_cycles()
  book.body.push(ending_in("See ", see_map))
  finished = on_small_pages(book)
  expect finished.references[1].text == "page 4" and finished.blocks[6].spans[1].room_for.is_empty()
}

// The cycle swings the map between pages 9 and 10, which rewraps the index after it.
test "an index whose numbers were given room is still broken into lines" {
  number: Piece = :reference(Reference { ..see_map, before: "", after: ", " })
  index = Block { pieces: List.filled(7, number) }
  finished = on_small_pages(Book { body: filler(12) + book_that_cycles().body + [index] })
  expect finished.blocks[18].spans[0].room_for == ["9, ", "10, "]
  expect printed(finished)[9..] == ["map|10, 10, 10, 10, 10, ", "10, 10, "]
}

test "a long reference that cycles is still broken into lines" {
  see_chart = Reference {
    target: "map",
    before: "see the chart of the bar on page ",
    alternatives: [
      Wording { when: :facing_page, text: "see the chart of the bar on the facing page" },
    ],
  }

  finished = on_small_pages(Book {
    body: filler(2) + [ending_in("", see_chart), words("filler"), target("map")],
  })

  expect printed(finished)[1..] == ["see the chart of the |bar on ", "page 4|filler", "map"]
}

test "in a narrow column, a reference with room sticks out, and can be found" {
  facing = Wording { when: :facing_page, text: "on the facing page" }
  cited = ending_in("", Reference { ..see_map, alternatives: [facing] })
  book = Book { body: filler(2) + [cited] + filler(2) + [target("map"), ending_in("", see_map)] }
  finished = settled(book, options, galley => wrapped(galley, 16))
  expect printed(finished)[1] == "on the facing page|filler"

  with_room = finished.references.filter(each => {
    not finished.blocks[each.at.block].spans[each.at.piece].room_for.is_empty()
  })

  expect with_room.map(each => each.source) == [:body(2)]
}

test "a wording that would be split between pages is given up" {
  finished = on_small_pages(Book {
    body: filler(3) + [ending_in("The map: ", see_map_nearby), target("map")],
  })

  expect printed(finished)[2] == "page 3|map"
}

test "a measuring function that ignores reserved room is stopped at the pass limit" {
  pass_limit = each(1..=8)
  var calls = 0
  outcome = lay_out(book_that_cycles(), Options { ..options, pass_limit }, galley => {
    if galley.source == :body(2) { calls += 1 }
    measure(Galley { ..galley, spans: [Span { start: 0, end: galley.text.size }] })
  })

  // From the fourth pass on the reference has room, which takes two more calls.
  expect calls == pass_limit + 2 * max(pass_limit - 3, 0)
  expect outcome is :unsettled(draft, [only])
    and only.source == :body(2)
    and printed(draft).all(page => not page.contains("facing"))
}

test "a reference is read from the page that has its words, and not from a space before them" {
  spaced = Reference {
    target: "map",
    before: " on page ",
    alternatives: [Wording { when: :same_page, text: " below" }],
  }

  finished = on_small_pages(Book {
    body: filler(1) + [ending_in("Look at the big map", spaced), target("map")],
  })

  expect printed(finished) == ["filler|Look at the big map ", "below|map"]
}

test "a target before a space stays with that space, though the next word is overleaf" {
  (before, after, label) = each(("", " ", "1"), (" ", "", "2"))
  first = Block {
    pieces: [:text("one\ntwo\nthree{before}"), :target("c"), :text("{after}elephant")],
  }

  book = Book { body: [first, ending_in("See ", Reference { target: "c" })] }
  outcome = lay_out(book, Options { ..options, page_height: 3 }, galley => wrapped(galley, 12))

  expect outcome is :settled(finished)
    and printed(finished) == ["one|two|three ", "elephant|See page {label}"]
}

// The second block has a picture at the foot of page 1, and its text on page 2.
fn reference_after_picture(when_on_same_page: Str) -> PlacedReference {
  nearby = Reference {
    ..see_map,
    alternatives: [Wording { when: :same_page, text: when_on_same_page }],
  }

  caption = Block { pieces: [:reference(nearby), :text(".")] }
  finished = settled(Book { body: filler(1) + [caption, target("map")] }, options, galley => {
    var lines = measure(galley)
    if galley.source == :body(1) { lines.insert(0, Line { end: 0, height: 1 }) }
    lines
  })

  finished.references[0]
}

test "a reference is read from the page that has its words, and not from a picture before them" {
  placed = reference_after_picture("Below")
  expect placed.sightline == Sightline { first_page: 1, last_page: 1, target_page: 1 }
  expect placed.text == "Below"
}

test "a wording with no text settles after a picture" {
  expect reference_after_picture("").text == ""
}

// With no text and no room, the reference goes with the picture on page 2.
test "a wording with no text settles before a picture" {
  silent = Reference { ..see_map, alternatives: [Wording { when: :same_page, text: "" }] }
  outcome = lay_out(Book { body: [target("map"), ending_in("Map ", silent)] }, options, galley => {
    var lines = measure(galley)
    if galley.source == :body(1) { lines.push(Line { end: galley.text.size, height: 1 }) }
    lines
  })

  expect outcome is :settled(finished) and printed(finished) == ["map|Map ", ""]
}

// The cycle swings the note between a number and no text, so it gets room. It takes a line of its
// own, unless it has neither text nor room.
test "a target after a line of empty room is on the page that has its words" {
  silent = Reference {
    ..see_map,
    alternatives: [
      Wording { when: :same_page, text: "" },
      Wording { when: :facing_page, text: "" },
    ],
  }

  var book = book_that_cycles()
  book.body.push(Block {
    pieces: [:reference(silent), :target("key"), :text("Key")],
    style: "note",
  })

  book.body.push(ending_in("See ", Reference { target: "key" }))
  finished = settled(book, options, galley => {
    var lines = measure(galley)
    note = galley.spans[0]
    if galley.style == "note" and (note.end > 0 or not note.room_for.is_empty()) {
      lines.insert(0, Line { end: note.end, height: 1 })
    }

    lines
  })

  expect printed(finished)[3..] == ["map|", "Key|See page 5"]
}

fn heading(title: Str, level: Level) -> Block {
  Block { pieces: [:listing(Listing { title, level }), :text(title)] }
}

fn contents(depth: Level) -> Block { Block { ..words("Contents"), contents_depth: depth } }

test "the contents list counts the pages that it takes itself" {
  finished = on_small_pages(Book {
    front: [contents(1), heading("Preface", 1)],
    body: [heading("Tides", 1), heading("Neaps", 2), heading("Winds", 1)],
  })

  expect printed(finished)
    == ["Contents|Preface\tiii", "Tides\t1|Winds\t2", "Preface", "", "Tides|Neaps", "Winds"]

  expect finished.contents == [
    Entry { title: "Preface", level: 1, at: Mark { block: 4, piece: 0 }, page: 2, label: "iii" },
    Entry { title: "Tides", level: 1, at: Mark { block: 5, piece: 0 }, page: 4, label: "1" },
    Entry { title: "Neaps", level: 2, at: Mark { block: 6, piece: 0 }, page: 4, label: "1" },
    Entry { title: "Winds", level: 1, at: Mark { block: 7, piece: 0 }, page: 5, label: "2" },
  ]
}

// With "iii" the entry takes two lines, which moves the heading to page iv. With "iv" it takes one.
test "a contents entry that keeps moving its own heading settles" {
  finished =
    on_small_pages(Book { front: [contents(1)] + filler(3) + [heading("Notes on the text", 1)] })
  expect finished.blocks[1].spans[1].room_for == ["iii", "iv"]
  expect finished.blocks[1].text == "Notes on the text\tiv"
  expect printed(finished)[3] == "filler|Notes on the text"
}

test "a book can have a short contents list at the front, and a full one at the back" {
  finished = on_small_pages(Book {
    front: [contents(1)],
    body: [heading("Notes", 1), words("filler"), heading("Notes", 2), contents(2)],
  })

  entries = finished.blocks.filter(block => block.source is :contents(_))
  expect entries.map(entry => "{entry.style}: {entry.text}")
    == ["contents 1: Notes\t1", "contents 1: Notes\t1", "contents 2: Notes\t2"]
}

test "a draft lists an entry once for each contents list that has it" {
  again = Block { ..words("Again"), contents_depth: 1 }
  book = Book { body: [contents(1), heading("Tides", 1), again] }
  outcome = lay_out(book, Options { page_height: 10, pass_limit: 1 }, plain.measure)

  :unsettled(draft, unsettled) = outcome else panic("one pass isn't enough")
  expect printed(draft) == ["Contents|Tides\t??|Tides|Again|Tides\t??"]

  entry = Unsettled { source: :contents(0), piece: 1, target: "Tides", measured: "00", wanted: "1" }
  expect unsettled == [entry, entry]
}

data MissingFont {}

test "problems and the measuring function's own failures reach the caller" {
  book = Book { body: [words("a")] }
  expect lay_out(book, options, _ => fail MissingFont {}) fails MissingFont {}
  expect lay_out(book, options, _ => []) fails :bad_lines(:body(0))
  expect lay_out(Book { body: [ending_in("", see_map)] }, options, measure) fails :unknown_target(
    :body(0),
    "map",
  )
}
