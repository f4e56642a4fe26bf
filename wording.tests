const map = Reference {
  target: "map",
  before: "on page ",
  alternatives: [
    Wording { when: :same_page, text: "here" },
    Wording { when: :facing_page, text: "opposite" },
    Wording { when: :overleaf, text: "overleaf" },
    Wording { when: :previous_page, text: "a page back" },
  ],
}

// The book has four pages of front matter, so index 4 is page 1.
fn seen_from(page: Size, target_page: Size) -> Text {
  map.text_for(Sightline { first_page: page, last_page: page, target_page }, 4)
}

test seen_from {
  5, 5 => "here"
  5, 6 => "opposite"
  6, 5 => "opposite"
  6, 7 => "overleaf"
  7, 6 => "a page back"
  5, 7 => "on page 4"
  9, 1 => "on page ii"
  0, 1 => "overleaf"
  3, 4 => "opposite"
}

fn seen_one_sided_from(page: Size, target_page: Size) -> Text {
  map.text_for(Sightline { first_page: page, last_page: page, target_page }, 4, one_sided: true)
}

test seen_one_sided_from {
  5, 5 => "here"
  5, 6 => "on page 3"
  6, 5 => "a page back"
  6, 7 => "on page 4"
  7, 6 => "a page back"
  0, 1 => "on page ii"
  3, 4 => "on page 1"
}

test "a reference that's split between pages gives the number" {
  expect map.text_for(Sightline { first_page: 5, last_page: 6, target_page: 6 }, 4) == "on page 3"
}

test "the first wording that's true is used" {
  next = Wording { when: :next_page, text: "next" }
  facing = Wording { when: :facing_page, text: "facing" }
  sightline = Sightline { first_page: 1, last_page: 1, target_page: 2 }
  expect Reference { target: "a", alternatives: [next, facing] }.text_for(sightline, 0) == "next"
  expect Reference { target: "a", alternatives: [facing, next] }.text_for(sightline, 0) == "facing"
}

test "a number can have words on either side" {
  reference = Reference { target: "a", before: "(", after: ". oldal)" }
  sightline = Sightline { first_page: 0, last_page: 0, target_page: 11 }
  expect reference.text_for(sightline, 0) == "(12. oldal)"
}
