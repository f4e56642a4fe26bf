// How layout can end, and the draft that's made if it reaches the pass limit.

part proofs/outcome

import ./galley { Source }
import ./layout { Layout, PlacedReference }
import ./manuscript { Manuscript, Mark, are_links_of, piece_at }
import ./pagination { Pagination, is_pagination_of, sightline_of }
import ./setting { Setting, has_piece, is_masked, is_setting_of }
import ./wording

// A reference that was still changing at the pass limit. The last pass was laid out with its
// `measured` text, and the pages that came of that call for the `wanted` one.
pub data Unsettled { source: Source, piece: Size, target: Text, measured: Text, wanted: Text }

// An unsettled layout is a draft, with question marks in place of each reference that's listed.
pub type Outcome = settled(Layout) | unsettled(Layout, List<Unsettled>)

// The draft keeps the pages of the last pass, and withholds the references that are wrong for them.
// `wrong` has the indexes of their links, and `wanted` has the right text for every link.
pub fn give_up(
  manuscript: Manuscript,
  take settings: List<Setting>,
  pagination: Pagination,
  passes: Int,
  wrong: [Size],
  wanted: [Text],
) -> Outcome {
  proved require are_links_of(
    manuscript.links, manuscript.passages, manuscript.targets, manuscript.headings,
  )
  proved require is_pagination_of(pagination, manuscript, settings)
  proved require wrong.size > 0
    and are_the_wrong_links(wrong, wanted, manuscript, settings, pagination)

  claim is_honest(result, pagination.one_sided)
  claim result is :unsettled(draft, _) and draft.passes == passes
  claim layout.is_layout_of(layout_of(result), manuscript, pagination)

  unsettled = wrong.map(index => {
    link = manuscript.links[index]
    Unsettled {
      source: settings[link.at.block].galley.source,
      piece: link.at.piece,
      target: link.reference.target,
      measured: settings[link.at.block].galley.text_of(link.at.piece),
      wanted: wanted[index],
    }
  })

  marks = Set.of(wrong.map(index => manuscript.links[index].at))
  setting.withhold(edit settings, marks)
  proof masking_keeps_the_pages(settings, old settings, marks, manuscript, pagination)

  draft = layout.assemble(manuscript, settings, pagination, passes)
  proof the_draft_is_honest(
    draft,
    unsettled,
    settings,
    old settings,
    marks,
    wrong,
    wanted,
    manuscript,
    pagination,
  )

  :unsettled(draft, unsettled)
}

pub spec fn layout_of(outcome: Outcome) -> Layout {
  match outcome {
    :settled(finished) => finished
    :unsettled(draft, _) => draft
  }
}

// In a settled layout every reference is right. In a draft, some are withheld and listed instead,
// and nothing else is listed.
pub spec fn is_honest(outcome: Outcome, one_sided: Bool) -> Bool {
  match outcome {
    :settled(finished) => every placed in finished.references {
      is_right(placed.text, placed, finished.front_pages, one_sided)
    }
    :unsettled(draft, unsettled) => unsettled.size > 0
      and (every placed in draft.references {
        is_right(placed.text, placed, draft.front_pages, one_sided)
          or any each in unsettled { reports(each, placed, draft.front_pages, one_sided) }
      })
      and every each in unsettled {
        any placed in draft.references { reports(each, placed, draft.front_pages, one_sided) }
      }
  }
}

spec fn is_right(text: Str, placed: PlacedReference, front_pages: Size, one_sided: Bool) -> Bool {
  text.bytes == wording.right_text(placed.reference, placed.sightline, front_pages, one_sided)
}

// The reference was measured with a text that's wrong for these pages, and is question marks now.
spec fn reports(
  unsettled: Unsettled,
  placed: PlacedReference,
  front_pages: Size,
  one_sided: Bool,
) -> Bool {
  unsettled.source == placed.source
    and unsettled.piece == placed.at.piece
    and unsettled.target == placed.reference.target
    and is_right(unsettled.wanted, placed, front_pages, one_sided)
    and unsettled.measured != unsettled.wanted
    and placed.text.bytes == setting.withheld(unsettled.measured.bytes)
}

pub spec fn says(settings: [Setting], mark: Mark, text: Str) -> Bool {
  mark.block < settings.size and galley.reads(settings[mark.block].galley, mark.piece, text.bytes)
}
