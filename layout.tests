import ./book { Block, Book, Options }
import ./choice { Choice }
import ./wording { Reference }
import ./wrap
import ./printing

test "a layout has the pages, the references and the targets" {
  manuscript = Manuscript(Book {
    front: [Block { pieces: [:text("See "), :reference(Reference { target: "end" })] }],
    body: [Block { pieces: [:text("one two three four five six "), :target("end"), :text("ten")] }],
  })

  choices = [Choice("page 2")]
  settings = manuscript.passages.map(passage => {
    set = setting.compose(passage, choices[passage.first_link..passage.end_link])
    Setting(set, wrap.wrap(set, 10, 5, text => text.size))
  })

  pagination = Pagination(manuscript, settings, Options { page_height: 10 })
  layout = assemble(manuscript, settings, pagination, 2)

  printed = layout.pages.map(page => {
    "{page.label} {page.side}: {page.lines.map(line => line.text).join("|")}"
  })

  expect printed == [
    "i right: See page 2",
    "ii left: ",
    "1 right: one two |three four ",
    "2 left: five six |ten",
  ]

  expect layout.pages[3].lines[1]
    == printing.PlacedLine { block: 1, start: 28, end: 31, text: "ten", top: 5, height: 5 }

  sightline = Sightline { first_page: 0, last_page: 0, target_page: 3 }
  expect layout.references == [
    PlacedReference {
      source: :front(0),
      at: Mark { block: 0, piece: 1 },
      target: Mark { block: 1, piece: 1 },
      reference: Reference { target: "end" },
      text: "page 2",
      sightline,
    },
  ]

  expect layout.front_pages == 2 and layout.targets.get("end") == 3
}
