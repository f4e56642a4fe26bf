const target_a = Block { pieces: [:text("A"), :target("a")] }
const see_a = Block { pieces: [:reference(Reference { target: "a" })] }

test "a reference can point forward or back, between the front matter and the body" {
  manuscript = Manuscript(Book { front: [see_a], body: [target_a, see_a] })
  expect manuscript.first_of_body == 1
  expect manuscript.links.map(link => link.at.block) == [0, 2]
  expect manuscript.links.all(link => link.target == Mark { block: 1, piece: 1 })
  expect manuscript.passages.map(passage => passage.end_link - passage.first_link) == [1, 0, 1]
}

test "a target has to exist, and only once" {
  expect Manuscript(Book { front: [see_a] }) fails :unknown_target(:front(0), "a")
  expect Manuscript(Book { front: [target_a], body: [see_a, target_a] }) fails :duplicate_target(
    :body(1),
    "a",
  )
}
