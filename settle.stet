// Lays a book out again and again, until its references agree with the pages that they helped to
// determine. Start with `lay_out`.

pub module

import ./book
import ./choice { Choice }
import ./fidelity
import ./galley
import ./layout
import ./manuscript { Link, Manuscript, Passage, are_links_of, piece_at }
import ./measuring { set_after_change, set_with_guesses }
import ./numbering
import ./pagination { Pagination, is_pagination_of, sightline_of }
import ./setting { Setting, are_settings_of, has_piece, is_setting_of }
import ./wording
import ./wrap as wrapping
import ./printing

pub type Book = book.Book
pub type Block = book.Block
pub type Piece = book.Piece
pub type Listing = book.Listing
pub type Level = book.Level
pub type Start = book.Start
pub type Reference = wording.Reference
pub type Wording = wording.Wording
pub type Relation = wording.Relation
pub type Options = book.Options
pub type PassLimit = book.PassLimit
pub type Problem = book.Problem

pub type Galley = galley.Galley
pub type Source = galley.Source
pub type Span = galley.Span
pub type Line = galley.Line

pub type Layout = layout.Layout
pub type Page = printing.Page
pub type Side = numbering.Side
pub type PlacedLine = printing.PlacedLine
pub type PlacedReference = layout.PlacedReference
pub type Entry = layout.Entry
pub type Mark = manuscript.Mark
pub type Sightline = wording.Sightline

// A reference that was still changing at the pass limit. The last pass was laid out with its
// `measured` text, and the pages that came of that call for the `wanted` one.
pub data Unsettled { source: Source, piece: Size, target: Text, measured: Text, wanted: Text }

// An unsettled layout is a draft, with question marks in place of each reference that's listed.
pub type Outcome = settled(Layout) | unsettled(Layout, List<Unsettled>)

// Paginates a book until every reference is right, or until the pass limit.
//
// `measure` breaks one block into lines. It's called once for each block, and after that only for a
// block whose references have changed. It may then be called several times in a row. Its last call
// for a block has the text that's printed, unless a draft withholds some.
pub fn lay_out<E>(
  book: Book,
  options: Options,
  measure: fn(Galley) -> List<Line> fails E,
) -> Outcome fails Problem | E {
  claim terminates
  claim if succeeds { is_honest(result, options.one_sided) }
  claim if succeeds {
    layout.is_true_to_its_pages(layout_of(result), options.one_sided)
  }

  claim if succeeds {
    layout.is_well_printed(layout_of(result), options.page_height)
  }

  claim if succeeds and options.one_sided {
    printing.are_all_printed_fronts(layout_of(result).pages)
  }

  claim if succeeds { fidelity.has_every_block(layout_of(result), book) }
  claim if succeeds { fidelity.has_every_target(layout_of(result), book) }
  claim if succeeds { fidelity.has_every_listing(layout_of(result), book) }
  claim if succeeds { fidelity.has_every_reference(layout_of(result), book) }
  claim if succeeds { fidelity.numbers_the_body_apart(layout_of(result)) }
  claim if succeeds { fidelity.keeps_the_order(layout_of(result), book) }
  claim if succeeds { fidelity.keeps_chapters_apart(layout_of(result), book) }
  claim if succeeds {
    fidelity.splits_only_what_it_must(layout_of(result), book, options.page_height)
  }

  claim if succeeds {
    match result {
      :settled(finished) => finished.passes <= options.pass_limit
      :unsettled(draft, _) => draft.passes == options.pass_limit
    }
  }

  // The limit is on the passes that are really made, and not just on the count of them.
  claim Pagination.new.calls.size <= options.pass_limit
  claim if succeeds { Pagination.new.calls.size == layout_of(result).passes }

  // After the first pass, a block is only set when one of its references has just changed.
  claim before set_with_guesses(_, _, _, _, _) { Pagination.new never called }
  claim before set_after_change(passage, _, _, _, _) {
    last update(passage: passage) returned changed and changed.size > 0
  }

  manuscript = Manuscript(book)

  // No page has this number, but it's about as wide as a real one.
  var choices = manuscript.links.map(link => Choice(link.reference.numbered("00")))
  var settings = manuscript.passages.map(passage => {
    set_with_guesses(passage, manuscript.links, edit choices, options.page_height, measure)
  })

  var passes = 1

  loop {
    // Each pass so far has paginated the book once.
    invariant Pagination.new.calls.size == passes - 1
    invariant are_settings_of(settings, manuscript.passages)
    decreases options.pass_limit - passes

    pagination = Pagination(manuscript, settings, options)
    wanted = manuscript.links.map(link => pagination.text_for(link, manuscript, settings))

    // This reads the text that was really measured, and not the choice that should have led to it.
    wrong = indexes_of_wrong(manuscript, settings, wanted)
    if wrong.is_empty() or passes >= options.pass_limit {
      outcome: Outcome = if wrong.is_empty() {
        :settled(layout.assemble(manuscript, settings, pagination, passes))
      } else {
        give_up(manuscript, settings, pagination, passes, wrong, wanted)
      }

      proof fidelity.blocks_carry_over(layout_of(outcome), manuscript, book)
      proof fidelity.marks_carry_over(layout_of(outcome), manuscript, book)
      proof fidelity.rules_carry_over(layout_of(outcome), manuscript, book, options.page_height)
      return outcome
    }

    for block, passage in manuscript.passages {
      changed = update(edit choices, passage, wanted)
      if changed.is_empty() { continue }

      reset = set_after_change(passage, choices, settings[block], options.page_height, measure)
      if not reset.has_shape_of(settings[block]) {
        for index in changed { choices[index].note_moved_lines() }
      }

      settings[block] = reset
    }

    passes += 1
  }
}

// Gives a block's references the texts that are wanted, and returns the indexes of those that
// changed.
fn update(edit choices: [Choice], passage: Passage, wanted: [Text]) -> List<Size> {
  claim every index in result {
    passage.first_link <= index < min(passage.end_link, choices.size)
      and choices[index].text != (old choices)[index].text
  }

  var changed = List<Size>()
  for index in passage.first_link..passage.end_link {
    if choices[index].text == wanted[index] { continue }
    choices[index].change_to(wanted[index])
    changed.push(index)
  }

  changed
}

fn indexes_of_wrong(manuscript: Manuscript, settings: [Setting], wanted: [Text]) -> List<Size> {
  claim every index, link in manuscript.links {
    index < wanted.size
      and has_piece(settings, link.at)
      and result.has(index) != says(settings, link.at, wanted[index])
  }

  claim every index in result { index < manuscript.links.size }

  var wrong = List<Size>()
  for index, link in manuscript.links {
    if settings[link.at.block].galley.text_of(link.at.piece) != wanted[index] { wrong.push(index) }
  }

  wrong
}

// The draft keeps the pages of the last pass, and withholds the references that are wrong for them.
fn give_up(
  manuscript: Manuscript,
  take settings: List<Setting>,
  pagination: Pagination,
  passes: Int,
  wrong: [Size],
  wanted: [Text],
) -> Outcome {
  proved require are_links_of(
    manuscript.links, manuscript.passages, manuscript.targets, manuscript.headings,
  )
  proved require is_pagination_of(pagination, manuscript, settings)
  proved require wrong.size > 0 and every index in wrong { index < manuscript.links.size }
  proved require wanted.size == manuscript.links.size
  proved require every index, link in manuscript.links {
    has_piece(settings, link.at)
      and wrong.has(index) != says(settings, link.at, wanted[index])
      and wanted[index].bytes == wording.right_text(
        link.reference,
        sightline_of(pagination, link, manuscript, settings),
        pagination.front_pages,
        pagination.one_sided,
      )
  }

  claim is_honest(result, pagination.one_sided)
  claim result is :unsettled(draft, _) and draft.passes == passes
  claim layout.is_layout_of(layout_of(result), manuscript, pagination)

  unsettled = wrong.map(index => {
    link = manuscript.links[index]
    Unsettled {
      source: settings[link.at.block].galley.source,
      piece: link.at.piece,
      target: link.reference.target,
      measured: settings[link.at.block].galley.text_of(link.at.piece),
      wanted: wanted[index],
    }
  })

  marks = Set.of(wrong.map(index => manuscript.links[index].at))
  prove every index, link in manuscript.links { marks.has(link.at) == wrong.has(index) }

  setting.withhold(edit settings, marks)
  prove every link in manuscript.links {
    sightline_of(pagination, link, manuscript, settings)
      == sightline_of(pagination, link, manuscript, old settings)
  }

  prove every mark in marks { piece_at(manuscript.passages, mark) is some(:reference(_)) }
  prove every block, passage in manuscript.passages { is_setting_of(settings[block], passage) } by {
    setting.masking_references_keeps_the_words(
      settings[block],
      (old settings)[block],
      passage,
      block,
      marks,
    )
  }

  draft = layout.assemble(manuscript, settings, pagination, passes)
  prove every index, placed in draft.references {
    is_right(wanted[index], placed, draft.front_pages, pagination.one_sided)
  }

  prove every index, placed in draft.references { wrong.has(index) or placed.text == wanted[index] }
  prove every at, index in wrong {
    mark = manuscript.links[index].at
    galley.reads((old settings)[mark.block].galley, mark.piece, unsettled[at].measured.bytes)
  }

  prove every at, index in wrong {
    mark = manuscript.links[index].at
    galley.reads(
      settings[mark.block].galley,
      mark.piece,
      setting.withheld(unsettled[at].measured.bytes),
    )
  }

  prove every at, index in wrong {
    reports(unsettled[at], draft.references[index], draft.front_pages, pagination.one_sided)
  }

  :unsettled(draft, unsettled)
}

// A ready-made way to measure a block, given the width of any text in its font. It fills each line
// with as many words as fit, and breaks only after spaces, tabs and newlines. A newline is "\n" or
// "\r\n".
pub fn wrap(
  galley: Galley,
  line_width: Size,
  line_height: Size,
  width_of: fn(Str) -> Size,
) -> List<Line> {
  wrapping.wrap(galley, line_width, line_height, width_of)
}

spec fn layout_of(outcome: Outcome) -> Layout {
  match outcome {
    :settled(finished) => finished
    :unsettled(draft, _) => draft
  }
}

// In a settled layout every reference is right. In a draft, some are withheld and listed instead,
// and nothing else is listed.
spec fn is_honest(outcome: Outcome, one_sided: Bool) -> Bool {
  match outcome {
    :settled(finished) => every placed in finished.references {
      is_right(placed.text, placed, finished.front_pages, one_sided)
    }
    :unsettled(draft, unsettled) => unsettled.size > 0
      and (every placed in draft.references {
        is_right(placed.text, placed, draft.front_pages, one_sided)
          or any each in unsettled { reports(each, placed, draft.front_pages, one_sided) }
      })
      and every each in unsettled {
        any placed in draft.references { reports(each, placed, draft.front_pages, one_sided) }
      }
  }
}

spec fn is_right(text: Str, placed: PlacedReference, front_pages: Size, one_sided: Bool) -> Bool {
  text.bytes == wording.right_text(placed.reference, placed.sightline, front_pages, one_sided)
}

// The reference was measured with a text that's wrong for these pages, and is question marks now.
spec fn reports(
  unsettled: Unsettled,
  placed: PlacedReference,
  front_pages: Size,
  one_sided: Bool,
) -> Bool {
  unsettled.source == placed.source
    and unsettled.piece == placed.at.piece
    and unsettled.target == placed.reference.target
    and is_right(unsettled.wanted, placed, front_pages, one_sided)
    and unsettled.measured != unsettled.wanted
    and placed.text.bytes == setting.withheld(unsettled.measured.bytes)
}

spec fn says(settings: [Setting], mark: Mark, text: Str) -> Bool {
  mark.block < settings.size and galley.reads(settings[mark.block].galley, mark.piece, text.bytes)
}
