// Lays a book out again and again, until its references agree with the pages that they helped to
// determine. Start with `lay_out`.

pub module

import ./book
import ./choice { Choice }
import ./galley
import ./layout
import ./manuscript { Manuscript, Passage }
import ./numbering
import ./pagination { Pagination }
import ./setting { Setting }
import ./wording
import ./wrap as wrapping

pub type Book = book.Book
pub type Block = book.Block
pub type Piece = book.Piece
pub type Listing = book.Listing
pub type Level = book.Level
pub type Start = book.Start
pub type Reference = wording.Reference
pub type Wording = wording.Wording
pub type Relation = wording.Relation
pub type Options = book.Options
pub type PassLimit = book.PassLimit
pub type Problem = book.Problem

pub type Galley = galley.Galley
pub type Source = galley.Source
pub type Span = galley.Span
pub type Line = galley.Line

pub type Layout = layout.Layout
pub type Page = layout.Page
pub type Side = numbering.Side
pub type PlacedLine = layout.PlacedLine
pub type PlacedReference = layout.PlacedReference
pub type Entry = layout.Entry
pub type Mark = manuscript.Mark
pub type Sightline = wording.Sightline

// A reference that was still changing at the pass limit. The last pass was laid out with its
// `measured` text, and the pages that came of that call for the `wanted` one.
pub data Unsettled { source: Source, piece: Size, target: Text, measured: Text, wanted: Text }

// An unsettled layout is a draft, with question marks in place of each reference that's listed.
pub type Outcome = settled(Layout) | unsettled(Layout, List<Unsettled>)

// Paginates a book until every reference is right, or until the pass limit.
//
// `measure` breaks one block into lines. It's called once for each block, and after that only for a
// block whose references have changed.
pub fn lay_out<E>(
  book: Book,
  options: Options,
  measure: fn(Galley) -> List<Line> fails E,
) -> Outcome fails Problem | E {
  claim terminates
  claim if succeeds { is_honest(result) }
  claim if succeeds and result is :settled(finished) { layout.is_true_to_its_pages(finished) }
  claim if succeeds {
    match result {
      :settled(finished) => finished.passes <= options.pass_limit
      :unsettled(draft, _) => draft.passes == options.pass_limit
    }
  }

  manuscript = Manuscript(book)

  // No page has this number, but it's about as wide as a real one.
  var choices = manuscript.links.map(link => Choice(link.reference.numbered("00")))
  var settings = manuscript.passages.map(passage => set(passage, choices, options, measure))
  var passes = 1

  loop {
    invariant 1 <= passes <= options.pass_limit
    decreases options.pass_limit - passes

    pagination = Pagination(manuscript, settings, options)
    wanted = manuscript.links.map(link => pagination.text_for(link, settings))

    // This reads the text that was really measured, and not the choice that should have led to it.
    wrong = indexes_of_wrong(manuscript, settings, wanted)
    if wrong.is_empty() {
      return :settled(layout.assemble(manuscript, settings, pagination, passes))
    }

    if passes >= options.pass_limit {
      return give_up(layout.assemble(manuscript, settings, pagination, passes), wrong, wanted)
    }

    for block, passage in manuscript.passages {
      changed = update(edit choices, passage, wanted)
      if changed.is_empty() { continue }

      reset = set(passage, choices, options, measure)
      if not reset.has_shape_of(settings[block]) {
        for index in changed { choices[index].note_moved_lines() }
      }

      settings[block] = reset
    }

    passes += 1
  }
}

// Gives a block's references the texts that are wanted, and returns the indexes of those that
// changed.
fn update(edit choices: [Choice], passage: Passage, wanted: [Text]) -> List<Size> {
  var changed = List<Size>()
  for index in passage.first_link..passage.end_link {
    if choices[index].text == wanted[index] { continue }
    choices[index].change_to(wanted[index])
    changed.push(index)
  }

  changed
}

fn set<E>(
  passage: Passage,
  choices: [Choice],
  options: Options,
  measure: fn(Galley) -> List<Line> fails E,
) -> Setting fails Problem | E {
  composed = setting.compose(passage, choices[passage.first_link..passage.end_link])
  lines = measure(composed)
  Setting(composed, lines, options.page_height)
}

fn indexes_of_wrong(manuscript: Manuscript, settings: [Setting], wanted: [Text]) -> List<Size> {
  claim every index, link in manuscript.links {
    result.has(index) or settings[link.at.block].galley.text_of(link.at.piece) == wanted[index]
  }

  var wrong = List<Size>()
  for index, link in manuscript.links {
    if settings[link.at.block].galley.text_of(link.at.piece) != wanted[index] { wrong.push(index) }
  }

  wrong
}

fn give_up(take draft: Layout, wrong: [Size], wanted: [Text]) -> Outcome {
  proved require every index, placed in draft.references {
    wrong.has(index) or is_right(placed, draft.front_pages)
  }

  claim is_honest(result)
  claim result is :unsettled(withheld, _) and withheld.passes == old draft.passes

  unsettled = wrong.map(index => {
    placed = draft.references[index]
    Unsettled {
      source: placed.source,
      piece: placed.at.piece,
      target: placed.reference.target,
      measured: placed.text,
      wanted: wanted[index],
    }
  })

  draft.withhold(wrong)
  :unsettled(draft, unsettled)
}

// A ready-made way to measure a block, given the width of any text in its font. It fills each line
// with as many words as fit, and breaks only after spaces, tabs and newlines.
pub fn wrap(
  galley: Galley,
  line_width: Size,
  line_height: Size,
  width_of: fn(Str) -> Size,
) -> List<Line> {
  wrapping.wrap(galley, line_width, line_height, width_of)
}

// Every reference is right, or else it's withheld and listed, which can't happen in a settled
// layout.
spec fn is_honest(outcome: Outcome) -> Bool {
  match outcome {
    :settled(finished) => every placed in finished.references {
      is_right(placed, finished.front_pages)
    }
    :unsettled(draft, unsettled) => every placed in draft.references {
      is_right(placed, draft.front_pages)
        or (layout.is_withheld(placed.text)
          and is_listed(placed.source, placed.at.piece, unsettled))
    }
  }
}

spec fn is_right(placed: PlacedReference, front_pages: Size) -> Bool {
  placed.text == placed.reference.text_for(placed.sightline, front_pages)
}

spec fn is_listed(source: Source, piece: Size, unsettled: [Unsettled]) -> Bool {
  any each in unsettled { each.source == source and each.piece == piece }
}
