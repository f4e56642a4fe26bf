// What the user gets back. Pages are known here by their indexes in `Layout.pages`.

part proofs/layout

import ./book { Level, opens_a_chapter }
import ./chapter { floats }
import ./galley { Galley, Source, Span }
import ./manuscript { Link, Manuscript, Mark, Passage }
import ./numbering { Side }
import ./pagination {
  Pagination, can_cite, cited_page_of, first_page_of, is_pagination_of,
  keeps_order_chapters_and_whole_blocks, last_page_of, sightline_of,
}
import ./setting { Setting, is_galley_of }
import ./wording { Reference, Sightline }
import ./printing { Page }

// This is the reference at `at`, whose block came from `source`.
pub data PlacedReference {
  source: Source,
  at: Mark,
  target: Mark,
  reference: Reference,
  text: Text,
  sightline: Sightline,
}

// The listing at `at` leads to the page at index `page`, whose label is `label`.
pub data Entry { title: Text, level: Level, at: Mark, page: Size, label: Text }

// Each page has its lines from top to bottom. The other lists are in the book's order, wherever its
// figures have floated to. `references` includes the numbers in any printed contents, and
// `contents` has every listing, whether or not it's printed. `targets` has the page of each target.
pub data Layout {
  pages: List<Page>,
  front_pages: Size,
  blocks: List<Galley>,
  references: List<PlacedReference>,
  contents: List<Entry>,
  targets: Map<Text, Size>,
  passes: Int,
}

pub fn assemble(
  manuscript: Manuscript,
  settings: [Setting],
  pagination: Pagination,
  passes: Int,
) -> Layout {
  proved require is_pagination_of(pagination, manuscript, settings)

  claim result.passes == passes and result.front_pages == pagination.front_pages
  claim is_layout_of(result, manuscript, pagination)
  claim are_references_of(result.references, manuscript, settings, pagination)
  claim every block, setting in settings {
    printing.as_measured(printing.lines_of(result.pages, block)) == setting.lines
  }

  references = manuscript.links.map(link => PlacedReference {
    source: settings[link.at.block].galley.source,
    at: link.at,
    target: link.target,
    reference: link.reference,
    text: settings[link.at.block].galley.text_of(link.at.piece),
    sightline: pagination.sightline(link, manuscript, settings),
  })

  contents = manuscript.headings.map(heading => {
    page = pagination.page_to_cite(heading.at, manuscript, settings)
    label = numbering.label_of(page, pagination.front_pages)
    Entry {
      title: heading.listing.title,
      level: heading.listing.level,
      at: heading.at,
      page,
      label,
    }
  })

  targets = pages_of_targets(manuscript, settings, pagination)
  pages = printing.pages_of(settings, pagination)
  proof the_pages_show_what_was_placed(pages, manuscript.passages, settings, pagination)
  prove if manuscript.first_of_body < settings.size {
    pagination.positions[manuscript.first_of_body][0].page == pagination.front_pages
      and numbering.is_right_hand(pagination.front_pages, pagination.one_sided)
      and printing.is_placed(pages, settings, pagination, manuscript.first_of_body, 0)
  }

  assembled = Layout {
    pages,
    front_pages: pagination.front_pages,
    blocks: settings.map(setting => setting.galley),
    references,
    contents,
    targets,
    passes,
  }

  // An anchor's targets are cited where a block begins.
  prove every block in 0..settings.size {
    printing.first_appears_on(assembled.pages, block, pagination.positions[block][0].page)
  }

  // Every piece can be found on its pages, so that goes for references, listings and targets.
  prove every mark: Mark {
    if setting.has_piece(settings, mark) {
      begins_on(assembled, mark, first_page_of(pagination, mark, settings))
        and ends_on(assembled, mark, last_page_of(pagination, mark, settings))
    }
  }

  prove every mark: Mark {
    if can_cite(pagination, mark, manuscript, settings) {
      is_cited_on(
        assembled,
        manuscript.leads_to,
        mark,
        cited_page_of(pagination, mark, manuscript, settings),
      )
    }
  }

  assembled
}

fn pages_of_targets(
  manuscript: Manuscript,
  settings: [Setting],
  pagination: Pagination,
) -> Map<Text, Size> {
  claim every name, _ in result { manuscript.targets.has(name) }
  claim every name, mark in manuscript.targets {
    can_cite(pagination, mark, manuscript, settings)
      and result.get(name) == cited_page_of(pagination, mark, manuscript, settings)
  }

  var pages = Map<Text, Size>()
  for name, mark in manuscript.targets {
    pages[name] = pagination.page_to_cite(mark, manuscript, settings)
  }

  pages
}

// All that holds of a manuscript's layout, whether or not its references are worded truly.
pub spec fn is_layout_of(layout: Layout, manuscript: Manuscript, pagination: Pagination) -> Bool {
  is_true_to_its_pages(layout, pagination.one_sided)
    and is_well_printed(layout, pagination.page_height)
    and (not pagination.one_sided or printing.are_all_printed_fronts(layout.pages))
    and show_order_chapters_and_whole_blocks(
      layout.pages, manuscript.passages, pagination.page_height,
    )
    and has_passages_of(layout, manuscript)
    and has_marks_of(layout, manuscript)
}

// Each link has a reference, with the text that it was set with and the pages that it was given.
pub spec fn are_references_of(
  references: [PlacedReference],
  manuscript: Manuscript,
  settings: [Setting],
  pagination: Pagination,
) -> Bool {
  references.size == manuscript.links.size and every index, placed in references {
    link = manuscript.links[index]
    link.at.block < settings.size
      and galley.reads(settings[link.at.block].galley, link.at.piece, placed.text.bytes)
      and placed.source == settings[link.at.block].galley.source
      and placed.at == link.at
      and placed.target == link.target
      and placed.reference == link.reference
      and placed.sightline == sightline_of(pagination, link, manuscript, settings)
  }
}

// The pages have the text of each block once, and no line overlaps another or runs off.
pub spec fn is_well_printed(layout: Layout, page_height: Int) -> Bool {
  opaque

  printing.spell_out(layout.pages, layout.blocks)
    and printing.are_legible(layout.pages, page_height)
}

// What `keeps_order_chapters_and_whole_blocks` says of a pagination, as it's seen on the pages.
pub spec fn show_order_chapters_and_whole_blocks(
  pages: [Page],
  passages: [Passage],
  page_height: Int,
) -> Bool {
  opaque

  every index, passage in passages {
    block = passage.block
    (every earlier in 0..index {
      (floats(passages, earlier) and not block.floats)
        or printing.is_printed_before(pages, earlier, index)
    })
      and (not opens_a_chapter(block) or printing.turn_before(pages, index))
      and if block.floats or block.keep_together {
        printing.is_whole_if_it_fits(pages, index, page_height)
      }
  }
}

pub spec fn has_passages_of(layout: Layout, manuscript: Manuscript) -> Bool {
  opaque

  has_body_from(layout, manuscript.first_of_body)
    and layout.blocks.size == manuscript.passages.size
    and every at, block in layout.blocks {
      passage = manuscript.passages[at]
      block.source == passage.source
        and galley.is_made_of_spans(block)
        and is_galley_of(block, passage.block)
    }
}

pub spec fn has_marks_of(layout: Layout, manuscript: Manuscript) -> Bool {
  opaque

  has_targets(layout, manuscript)
    and has_headings(layout, manuscript)
    and has_links_of(layout, manuscript)
}

spec fn has_targets(layout: Layout, manuscript: Manuscript) -> Bool {
  targets = manuscript.targets
  (every name, _ in layout.targets { targets.has(name) }) and every name, mark in targets {
    layout.targets.get(name) is some(page) and is_cited_on(layout, manuscript.leads_to, mark, page)
  }
}

pub spec fn is_cited_on(layout: Layout, leads_to: [Size?], mark: Mark, page: Size) -> Bool {
  mark.block < leads_to.size and match leads_to[mark.block] {
    some(block) => printing.first_appears_on(layout.pages, block, page)
    none => begins_on(layout, mark, page)
  }
}

spec fn has_headings(layout: Layout, manuscript: Manuscript) -> Bool {
  headings = manuscript.headings
  layout.contents.size == headings.size and every index, entry in layout.contents {
    heading = headings[index]
    entry.at == heading.at
      and entry.title == heading.listing.title
      and entry.level == heading.listing.level
      and is_cited_on(layout, manuscript.leads_to, entry.at, entry.page)
  }
}

spec fn has_links_of(layout: Layout, manuscript: Manuscript) -> Bool {
  layout.references.size == manuscript.links.size and every index, placed in layout.references {
    link = manuscript.links[index]
    name = link.reference.target
    page = placed.sightline.target_page
    link == Link { at: placed.at, reference: placed.reference, target: placed.target }
      and layout.blocks.get(link.at.block)?.source == placed.source
      and (manuscript.targets.get(name) != link.target or layout.targets.get(name) == page)
      and every entry in layout.contents { entry.at != link.target or entry.page == page }
  }
}

// The front matter's pages have just the blocks before this one. It opens the page after them,
// which is a right-hand one.
pub spec fn has_body_from(layout: Layout, first: Int) -> Bool {
  (every index, page in layout.pages {
    every line in page.lines { (index < layout.front_pages) == (line.block < first) }
  })
    and if first < layout.blocks.size {
      layout.pages.get(layout.front_pages) is some(opening)
        and opening.side is :right
        and any line in opening.lines { line.block == first and line.start == 0 }
    }
}

// What a layout says about its references and its contents can be seen on its pages. Which page a
// target or a listing leads to depends on the book, so that's left to `fidelity`.
pub spec fn is_true_to_its_pages(layout: Layout, one_sided: Bool) -> Bool {
  printing.are_labeled(layout.pages, layout.front_pages, one_sided)
    and (every placed in layout.references {
      begins_on(layout, placed.at, placed.sightline.first_page)
        and ends_on(layout, placed.at, placed.sightline.last_page)
        and galley.reads(layout.blocks[placed.at.block], placed.at.piece, placed.text.bytes)
    })
    and every entry in layout.contents {
      entry.page < layout.pages.size and entry.label == layout.pages[entry.page].label
    }
}

pub spec fn begins_on(layout: Layout, mark: Mark, page: Size) -> Bool {
  opaque

  has_mark(layout, mark) and page < layout.pages.size and any line in layout.pages[page].lines {
    text_size = layout.blocks[mark.block].text.size
    line.block == mark.block
      and galley.begins_in(words_at(layout, mark), line.start, line.end, text_size)
  }
}

spec fn ends_on(layout: Layout, mark: Mark, page: Size) -> Bool {
  opaque

  has_mark(layout, mark) and page < layout.pages.size and any line in layout.pages[page].lines {
    line.block == mark.block and galley.ends_in(words_at(layout, mark), line.start, line.end)
  }
}

spec fn words_at(layout: Layout, mark: Mark) -> Span {
  require has_mark(layout, mark)

  block = layout.blocks[mark.block]
  galley.without_outer_spaces(block.spans[mark.piece], block.text.bytes)
}

spec fn has_mark(layout: Layout, mark: Mark) -> Bool {
  mark.block < layout.blocks.size and mark.piece < layout.blocks[mark.block].spans.size
}
