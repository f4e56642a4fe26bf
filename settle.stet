// Lays a book out again and again, until its references agree with the pages that they helped to
// determine. Start with `lay_out`.

pub module

import ./book
import ./choice { Choice }
import ./galley
import ./layout
import ./manuscript { Manuscript, Passage }
import ./numbering
import ./pagination { Pagination }
import ./setting { Setting }
import ./wording
import ./wrap as wrapping

pub type Book = book.Book
pub type Block = book.Block
pub type Piece = book.Piece
pub type Listing = book.Listing
pub type Level = book.Level
pub type Start = book.Start
pub type Reference = wording.Reference
pub type Wording = wording.Wording
pub type Relation = wording.Relation
pub type Options = book.Options
pub type PassLimit = book.PassLimit
pub type Problem = book.Problem

pub type Galley = galley.Galley
pub type Source = galley.Source
pub type Span = galley.Span
pub type Line = galley.Line

pub type Layout = layout.Layout
pub type Page = layout.Page
pub type Side = numbering.Side
pub type PlacedLine = layout.PlacedLine
pub type PlacedReference = layout.PlacedReference
pub type Entry = layout.Entry
pub type Sightline = wording.Sightline

// A reference that was still changing at the pass limit. The last pass was laid out with its
// `measured` text, and the pages that came of that call for the `wanted` one.
pub data Unsettled { source: Source, piece: Size, target: Text, measured: Text, wanted: Text }

// An unsettled layout is a draft, with question marks in place of each reference that's listed.
pub type Outcome = settled(Layout) | unsettled(Layout, List<Unsettled>)

// Paginates a book until every reference is right, or until the pass limit.
//
// `measure` breaks one block into lines. It's called once for each block, and after that only for a
// block whose references have changed.
pub fn lay_out<E>(
  book: Book,
  options: Options,
  measure: fn(Galley) -> List<Line> fails E,
) -> Outcome fails Problem | E {
  claim terminates
  claim if succeeds { is_honest(result) }
  claim if succeeds {
    match result {
      :settled(finished) => finished.passes <= options.pass_limit
      :unsettled(draft, _) => draft.passes == options.pass_limit
    }
  }

  manuscript = Manuscript(book)

  // No page has this number, but it's about as wide as a real one.
  var choices = manuscript.links.map(link => Choice(link.reference.numbered("00")))
  var settings = manuscript.passages.map(passage => set(passage, choices, options, measure))
  var passes = 1

  loop {
    invariant 1 <= passes <= options.pass_limit
    decreases options.pass_limit - passes

    pagination = Pagination(manuscript, settings, options)
    wanted = manuscript.links.map(link => pagination.text_for(link, settings))

    is_settled = choices.map(choice => choice.text) == wanted
    if is_settled or passes >= options.pass_limit {
      return conclude(manuscript, settings, pagination, choices, wanted, passes)
    }

    for block, passage in manuscript.passages {
      changed = update(edit choices, passage, wanted)
      if changed.is_empty() { continue }

      reset = set(passage, choices, options, measure)
      if not reset.has_shape_of(settings[block]) {
        for index in changed { choices[index].note_moved_lines() }
      }

      settings[block] = reset
    }

    passes += 1
  }
}

// Gives a block's references the texts that are wanted, and returns the indexes of those that
// changed.
fn update(edit choices: [Choice], passage: Passage, wanted: [Text]) -> List<Size> {
  var changed = List<Size>()
  for index in passage.first_link..passage.end_link {
    if choices[index].text == wanted[index] { continue }
    choices[index].change_to(wanted[index])
    changed.push(index)
  }

  changed
}

fn set<E>(
  passage: Passage,
  choices: [Choice],
  options: Options,
  measure: fn(Galley) -> List<Line> fails E,
) -> Setting fails Problem | E {
  composed = setting.compose(passage, choices[passage.first_link..passage.end_link])
  lines = measure(composed)
  Setting(composed, lines, options.page_height)
}

fn conclude(
  manuscript: Manuscript,
  settings: [Setting],
  pagination: Pagination,
  choices: [Choice],
  wanted: [Text],
  passes: Int,
) -> Outcome {
  proved require choices.size == wanted.size == manuscript.links.size
  proved require every index, link in manuscript.links {
    wanted[index] == pagination.text_for(link, settings)
  }

  claim is_honest(result)
  claim match result {
    :settled(finished) => finished.passes == passes
    :unsettled(draft, _) => draft.passes == passes
      and any index in 0..wanted.size { choices[index].text != wanted[index] }
  }

  var printed = copy choices, unsettled = List<Unsettled>()
  for index, link in manuscript.links {
    invariant printed.size == choices.size
    invariant every later in index..choices.size { printed[later].text == choices[later].text }
    invariant unsettled.is_empty() or any done in 0..index { choices[done].text != wanted[done] }
    invariant every done in 0..index {
      at = manuscript.links[done].at
      printed[done].text == wanted[done]
        or (is_withheld(printed[done].text)
          and is_listed(manuscript.passages[at.block].source, at.piece, unsettled))
    }

    if choices[index].text == wanted[index] { continue }

    printed[index] = choices[index].masked()
    unsettled.push(Unsettled {
      source: manuscript.passages[link.at.block].source,
      piece: link.at.piece,
      target: link.reference.target,
      measured: choices[index].text,
      wanted: wanted[index],
    })
  }

  assembled = layout.assemble(manuscript, settings, pagination, printed, passes)
  if unsettled.is_empty() { :settled(assembled) } else { :unsettled(assembled, unsettled) }
}

// A ready-made way to measure a block, given the width of any text in its font. It fills each line
// with as many words as fit, and breaks only after spaces, tabs and newlines.
pub fn wrap(
  galley: Galley,
  line_width: Size,
  line_height: Size,
  width_of: fn(Str) -> Size,
) -> List<Line> {
  wrapping.wrap(galley, line_width, line_height, width_of)
}

// Every reference is right, or else it's withheld and listed, which can't happen in a settled
// layout.
spec fn is_honest(outcome: Outcome) -> Bool {
  match outcome {
    :settled(finished) => every placed in finished.references {
      is_right(placed, finished.front_pages)
    }
    :unsettled(draft, unsettled) => every placed in draft.references {
      is_right(placed, draft.front_pages)
        or (is_withheld(placed.text) and is_listed(placed.source, placed.piece, unsettled))
    }
  }
}

spec fn is_right(placed: PlacedReference, front_pages: Size) -> Bool {
  placed.text == placed.reference.text_for(placed.sightline, front_pages)
}

spec fn is_withheld(text: Str) -> Bool {
  every byte in text.bytes { byte == '?' }
}

spec fn is_listed(source: Source, piece: Size, unsettled: [Unsettled]) -> Bool {
  any each in unsettled { each.source == source and each.piece == piece }
}
