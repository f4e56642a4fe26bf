// Lays a book out again and again, until its references agree with the pages that they helped to
// determine. Start with `lay_out`.

pub module

import ./book
import ./galley
import ./layout
import ./manuscript { Manuscript, Passage }
import ./numbering
import ./pagination { Pagination }
import ./setting { Setting }
import ./wording
import ./wrap as wrapping

pub type Book = book.Book
pub type Block = book.Block
pub type Piece = book.Piece
pub type Start = book.Start
pub type Reference = wording.Reference
pub type Wording = wording.Wording
pub type Relation = wording.Relation
pub type Options = book.Options
pub type PassLimit = book.PassLimit
pub type Problem = book.Problem

pub type Galley = galley.Galley
pub type Source = galley.Source
pub type Span = galley.Span
pub type Line = galley.Line

pub type Layout = layout.Layout
pub type Page = layout.Page
pub type Side = numbering.Side
pub type PlacedLine = layout.PlacedLine
pub type PlacedReference = layout.PlacedReference
pub type Sightline = wording.Sightline

// A reference that was still changing at the pass limit. The last pass was laid out with its
// `measured` text, and the pages that came of that call for the `wanted` one.
pub data Unsettled { source: Source, piece: Size, target: Text, measured: Text, wanted: Text }

// An unsettled layout is a draft, with question marks in place of each reference that's listed.
pub type Outcome = settled(Layout) | unsettled(Layout, List<Unsettled>)

// Paginates a book until every reference is right, or until the pass limit.
//
// `measure` breaks one block into lines. It's called once for each block, and after that only for a
// block whose references have changed.
pub fn lay_out<E>(
  book: Book,
  options: Options,
  measure: fn(Galley) -> List<Line> fails E,
) -> Outcome fails Problem | E {
  manuscript = Manuscript(book)

  // No page has this number, but it's about as wide as a real one.
  var texts = manuscript.links.map(link => link.reference.numbered("00"))
  var settings = manuscript.passages.map(passage => set(passage, texts, options, measure))
  var passes = 1

  loop {
    decreases options.pass_limit - passes

    pagination = Pagination(manuscript, settings, options)
    wanted = manuscript.links.map(link => {
      link.reference.text_for(pagination.sightline(link, settings), pagination.front_pages)
    })

    if wanted == texts or passes >= options.pass_limit {
      return conclude(manuscript, settings, pagination, texts, wanted)
    }

    for index, passage in manuscript.passages {
      first = passage.first_link
      if wanted[first..passage.end_link] != texts[first..passage.end_link] {
        settings[index] = set(passage, wanted, options, measure)
      }
    }

    texts = wanted
    passes += 1
  }
}

fn set<E>(
  passage: Passage,
  texts: [Text],
  options: Options,
  measure: fn(Galley) -> List<Line> fails E,
) -> Setting fails Problem | E {
  composed = setting.compose(passage, texts[passage.first_link..passage.end_link])
  lines = measure(composed)
  Setting(composed, lines, options.page_height)
}

fn conclude(
  manuscript: Manuscript,
  settings: [Setting],
  pagination: Pagination,
  texts: [Text],
  wanted: [Text],
) -> Outcome {
  var printed = copy texts, unsettled = List<Unsettled>()
  for index, link in manuscript.links {
    if texts[index] == wanted[index] { continue }

    // It takes as many bytes as the text that was measured, so the lines still end where they did.
    printed[index] = "?".repeat(texts[index].size)
    unsettled.push(Unsettled {
      source: manuscript.passages[link.at.block].source,
      piece: link.at.piece,
      target: link.reference.target,
      measured: texts[index],
      wanted: wanted[index],
    })
  }

  assembled = layout.assemble(manuscript, settings, pagination, printed)
  if unsettled.is_empty() { :settled(assembled) } else { :unsettled(assembled, unsettled) }
}

// A ready-made way to measure a block, given the width of any text in its font. It fills each line
// with as many words as fit, and breaks only after spaces, tabs and newlines.
pub fn wrap(
  galley: Galley,
  line_width: Size,
  line_height: Size,
  width_of: fn(Str) -> Size,
) -> List<Line> {
  wrapping.wrap(galley, line_width, line_height, width_of)
}
