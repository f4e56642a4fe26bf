import ./book { Block }
import ./wording { Reference }

fn sample() -> Galley {
  block = Block {
    pieces: [:target("a"), :text("See "), :reference(Reference { target: "b" }), :text(".")],
    style: "note",
  }

  compose(Passage { source: :body(7), block }, [Choice("page 9")])
}

test "a galley has its references filled in, and a span for each piece" {
  expect sample().text == "See page 9." and sample().style == "note"
  expect sample().spans.map(span => span.end) == [0, 4, 10, 11]
}

test "a reference can be given another text than its choice's" {
  block = Block { pieces: [:text("See "), :reference(Reference { target: "b" }), :text(".")] }
  passage = Passage { source: :body(0), block }
  expect compose(passage, [Choice("page 9")], Map.of_pairs([(1, "below")]))
    == compose(passage, [Choice("below")])
}

test "each piece is found on its lines" {
  setting = Setting(sample(), [Line { end: 9, height: 1 }, Line { end: 11, height: 5 }])
  expect setting.check_height(5) succeeds
  expect setting.extents.map(extent => (extent.first, extent.last))
    == [(0, 0), (0, 0), (0, 1), (1, 1)]
}

test "lines that lose text or can't fit on a page are refused" {
  expect Setting(sample(), []) fails :bad_lines(:body(7))
  expect Setting(sample(), [Line { end: 10, height: 1 }]) fails :bad_lines(:body(7))
  expect Setting(sample(), [Line { end: 11, height: 6 }]).check_height(5) fails :taller_than_page(
    :body(7)
  )
}

test "a piece that's withheld has a question mark for each of its bytes" {
  block = Block { pieces: [:text("à 9"), :text(", "), :text("à 10"), :text(".")] }
  set = Setting(compose(Passage { source: :body(0), block }, []), [Line { end: 12, height: 1 }])

  var settings: List<Setting> = [set, set]
  withhold(edit settings, Set.of([Mark { block: 1, piece: 0 }, Mark { block: 1, piece: 2 }]))
  expect settings.map(each => each.galley.text) == ["à 9, à 10.", "????, ?????."]
}

test "a piece that's withheld keeps the spaces at its ends, unless it has nothing else" {
  block = Block { pieces: [:text("map"), :text(" p. 9\n"), :text(" "), :text(".")] }
  set = Setting(compose(Passage { source: :body(0), block }, []), [Line { end: 11, height: 1 }])

  var settings: List<Setting> = [set]
  withhold(edit settings, Set.of([Mark { block: 0, piece: 1 }, Mark { block: 0, piece: 2 }]))
  expect settings[0].galley.text == "map ????\n?."
}

// A line of text, and then one with empty room and these words.
fn ending_in(words: Str) -> Setting {
  end = 4 + words.size
  spans: List<Span> = [
    Span { start: 0, end: 4 },
    Span { start: 4, end: 4, room_for: ["", "page 1"] },
    Span { start: 4, end },
  ]

  measured = Galley { source: :body(0), style: "", text: "See {words}", spans }
  Setting(measured, [Line { end: 4, height: 1 }, Line { end, height: 1 }])
}

// Or else a reference with those two texts could go on cycling, and never get room.
test "words that come and go beside empty room change the shape of its block" {
  expect ending_in("").ends_in_empty_room() and not ending_in("x").ends_in_empty_room()
  expect not ending_in("").has_shape_of(ending_in("x"))
  expect ending_in("y").has_shape_of(ending_in("x"))
}
