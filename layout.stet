// What the user gets back. Pages are known here by their indexes in `Layout.pages`.

import ./book { Level }
import ./choice { Choice }
import ./galley { Galley, Source }
import ./manuscript { Manuscript }
import ./numbering { Side }
import ./pagination { Pagination }
import ./setting { Setting }
import ./wording { Reference, Sightline }

// `text` is the bytes from `start` to `end` of the galley at `block` in `Layout.blocks`.
pub data PlacedLine { block: Size, start: Size, end: Size, text: Text, top: Size, height: Size }

// A blank page has a label and no lines.
pub data Page { label: Text, side: Side, lines: List<PlacedLine> }

// `source` and `piece` say which of the book's references this is.
pub data PlacedReference {
  source: Source,
  piece: Size,
  reference: Reference,
  text: Text,
  sightline: Sightline,
}

// `label` is the label of the page at index `page`.
pub data Entry { title: Text, level: Level, page: Size, label: Text }

// The lists are in reading order, and `references` includes the numbers in any printed contents.
// `contents` has every listing, whether or not it's printed. `targets` has the page of each target.
pub data Layout {
  pages: List<Page>,
  front_pages: Size,
  blocks: List<Galley>,
  references: List<PlacedReference>,
  contents: List<Entry>,
  targets: Map<Text, Size>,
  passes: Int,
}

// `choices` has the text to print for each link, which is as long as the text that was measured.
pub fn assemble(
  manuscript: Manuscript,
  settings: [Setting],
  pagination: Pagination,
  choices: [Choice],
  passes: Int,
) -> Layout {
  claim result.passes == passes and result.front_pages == pagination.front_pages
  claim result.references.size == manuscript.links.size
  claim every index, placed in result.references {
    link = manuscript.links[index]
    placed.text == choices[index].text
      and placed.reference == link.reference
      and placed.sightline == pagination.sightline(link, settings)
      and placed.source == manuscript.passages[link.at.block].source
      and placed.piece == link.at.piece
  }

  blocks = manuscript.passages.map(passage => {
    setting.compose(passage, choices[passage.first_link..passage.end_link])
  })

  references = List.filled_by(manuscript.links.size, index => {
    link = manuscript.links[index]
    PlacedReference {
      source: manuscript.passages[link.at.block].source,
      piece: link.at.piece,
      reference: link.reference,
      text: choices[index].text,
      sightline: pagination.sightline(link, settings),
    }
  })

  contents = manuscript.headings.map(heading => {
    page = pagination.page_of(heading.at, settings)
    label = numbering.label_of(page, pagination.front_pages)
    Entry { title: heading.listing.title, level: heading.listing.level, page, label }
  })

  var targets = Map<Text, Size>()
  for name, mark in manuscript.targets { targets[name] = pagination.page_of(mark, settings) }

  pages = pages_of(blocks, settings, pagination)
  Layout {
    pages,
    front_pages: pagination.front_pages,
    blocks,
    references,
    contents,
    targets,
    passes,
  }
}

fn pages_of(blocks: [Galley], settings: [Setting], pagination: Pagination) -> List<Page> {
  var pages = List.filled_by(pagination.page_count, page => Page {
    label: numbering.label_of(page, pagination.front_pages),
    side: numbering.side_of(page),
    lines: [],
  })

  for block, setting in settings {
    for at, line in setting.lines {
      position = pagination.positions[block][at]
      start = galley.start_of(setting.lines, at)
      pages[position.page].lines.push(PlacedLine {
        block,
        start,
        end: line.end,
        text: blocks[block].text[start..line.end],
        top: position.top,
        height: line.height,
      })
    }
  }

  pages
}
