// Lays a book out again and again, until its references agree with the pages that they helped to
// determine. Start with `lay_out`.

pub module

import ./book
import ./choice { Choice }
import ./fidelity
import ./galley
import ./layout
import ./manuscript { Manuscript, Passage }
import ./measuring { set_after_change, set_with_guesses }
import ./numbering
import ./outcome { give_up, is_honest, layout_of, says }
import ./pagination { Pagination }
import ./printing
import ./setting { Setting, are_settings_of, has_piece }
import ./wording
import ./wrap as wrapping

pub type Book = book.Book
pub type Block = book.Block
pub type Piece = book.Piece
pub type Listing = book.Listing
pub type Level = book.Level
pub type Start = book.Start
pub type Reference = wording.Reference
pub type Wording = wording.Wording
pub type Relation = wording.Relation
pub type Options = book.Options
pub type PassLimit = book.PassLimit
pub type Problem = book.Problem

pub type Galley = galley.Galley
pub type Source = galley.Source
pub type Span = galley.Span
pub type Line = galley.Line

pub type Outcome = outcome.Outcome
pub type Unsettled = outcome.Unsettled
pub type Layout = layout.Layout
pub type Page = printing.Page
pub type Side = numbering.Side
pub type PlacedLine = printing.PlacedLine
pub type PlacedReference = layout.PlacedReference
pub type Entry = layout.Entry
pub type Mark = manuscript.Mark
pub type Sightline = wording.Sightline

// Paginates a book until every reference is right, or until the pass limit.
//
// `measure` breaks one block into lines. It's called once for each block, and after that only for a
// block whose references have changed. It may then be called several times in a row. Its last call
// for a block has the text that's printed, unless a draft withholds some.
pub fn lay_out<E>(
  book: Book,
  options: Options,
  measure: fn(Galley) -> List<Line> fails E,
) -> Outcome fails Problem | E {
  claim terminates
  claim if succeeds { is_honest(result, options.one_sided) }
  claim if succeeds {
    layout.is_true_to_its_pages(layout_of(result), options.one_sided)
  }

  claim if succeeds {
    layout.is_well_printed(layout_of(result), options.page_height)
  }

  claim if succeeds and options.one_sided {
    printing.are_all_printed_fronts(layout_of(result).pages)
  }

  claim if succeeds { fidelity.has_every_block(layout_of(result), book) }
  claim if succeeds { fidelity.has_every_target(layout_of(result), book) }
  claim if succeeds { fidelity.has_every_listing(layout_of(result), book) }
  claim if succeeds { fidelity.has_every_reference(layout_of(result), book) }
  claim if succeeds { fidelity.numbers_the_body_apart(layout_of(result)) }
  claim if succeeds { fidelity.keeps_the_order(layout_of(result), book) }
  claim if succeeds { fidelity.keeps_chapters_apart(layout_of(result), book) }
  claim if succeeds {
    fidelity.splits_only_what_it_must(layout_of(result), book, options.page_height)
  }

  claim if succeeds {
    match result {
      :settled(finished) => finished.passes <= options.pass_limit
      :unsettled(draft, _) => draft.passes == options.pass_limit
    }
  }

  // The limit is on the passes that are really made, and not just on the count of them.
  claim Pagination.new.calls.size <= options.pass_limit
  claim if succeeds { Pagination.new.calls.size == layout_of(result).passes }

  // After the first pass, a block is only set when one of its references has just changed.
  claim before set_with_guesses(_, _, _, _, _) { Pagination.new never called }
  claim before set_after_change(passage, _, _, _, _) {
    last update(passage: passage) returned changed and changed.size > 0
  }

  manuscript = Manuscript(book)

  // No page has this number, but it's about as wide as a real one.
  var choices = manuscript.links.map(link => Choice(link.reference.numbered("00")))
  var settings = manuscript.passages.map(passage => {
    set_with_guesses(passage, manuscript.links, edit choices, options.page_height, measure)
  })

  var passes = 1

  loop {
    // Each pass so far has paginated the book once.
    invariant Pagination.new.calls.size == passes - 1
    invariant are_settings_of(settings, manuscript.passages)
    decreases options.pass_limit - passes

    pagination = Pagination(manuscript, settings, options)
    wanted = manuscript.links.map(link => pagination.text_for(link, manuscript, settings))

    // This reads the text that was really measured, and not the choice that should have led to it.
    wrong = indexes_of_wrong(manuscript, settings, wanted)
    if wrong.is_empty() or passes >= options.pass_limit {
      ending: Outcome = if wrong.is_empty() {
        :settled(layout.assemble(manuscript, settings, pagination, passes))
      } else {
        give_up(manuscript, settings, pagination, passes, wrong, wanted)
      }

      proof fidelity.blocks_carry_over(layout_of(ending), manuscript, book)
      proof fidelity.marks_carry_over(layout_of(ending), manuscript, book)
      proof fidelity.order_chapters_and_whole_blocks_carry_over(
        layout_of(ending),
        manuscript,
        book,
        options.page_height,
      )
      return ending
    }

    for block, passage in manuscript.passages {
      changed = update(edit choices, passage, wanted)
      if changed.is_empty() { continue }

      reset = set_after_change(passage, choices, settings[block], options.page_height, measure)
      if not reset.has_shape_of(settings[block]) {
        for index in changed { choices[index].note_moved_lines() }
      }

      settings[block] = reset
    }

    passes += 1
  }
}

// Gives a block's references the texts that are wanted, and returns the indexes of those that
// changed.
fn update(edit choices: [Choice], passage: Passage, wanted: [Text]) -> List<Size> {
  claim every index in result {
    passage.first_link <= index < min(passage.end_link, choices.size)
      and choices[index].text != (old choices)[index].text
  }

  var changed = List<Size>()
  for index in passage.first_link..passage.end_link {
    if choices[index].text == wanted[index] { continue }
    choices[index].change_to(wanted[index])
    changed.push(index)
  }

  changed
}

fn indexes_of_wrong(manuscript: Manuscript, settings: [Setting], wanted: [Text]) -> List<Size> {
  claim every index, link in manuscript.links {
    index < wanted.size
      and has_piece(settings, link.at)
      and result.has(index) != says(settings, link.at, wanted[index])
  }

  claim every index in result { index < manuscript.links.size }

  var wrong = List<Size>()
  for index, link in manuscript.links {
    if settings[link.at.block].galley.text_of(link.at.piece) != wanted[index] { wrong.push(index) }
  }

  wrong
}

// A ready-made way to measure a block, given the width of any text in its font. It fills each line
// with as many words as fit, and breaks only after spaces, tabs and newlines. A newline is "\n" or
// "\r\n".
pub fn wrap(
  galley: Galley,
  line_width: Size,
  line_height: Size,
  width_of: fn(Str) -> Size,
) -> List<Line> {
  wrapping.wrap(galley, line_width, line_height, width_of)
}
