// A book as one run of blocks, with each reference linked to its target. Nothing here changes from
// one pass to the next.

import ./book { Block, Book, Problem }
import ./galley { Source }
import ./wording { Reference }

// A piece of one of the manuscript's blocks.
pub data Mark { block: Size, piece: Size }

pub data Link { at: Mark, reference: Reference, target: Mark }

// The block's own links are those from `first_link` up to `end_link`.
pub data Passage { source: Source, block: Block, first_link: Size = 0, end_link: Size = 0 }

pub data Manuscript {
  passages: List<Passage>,
  first_of_body: Size,
  targets: Map<Text, Mark>,
  links: List<Link>,
}

pub fn Manuscript.new(book: Book) -> Manuscript fails Problem {
  var passages = List<Passage>()
  for at, block in book.front { passages.push(Passage { source: :front(at), block }) }

  first_of_body = passages.size
  for at, block in book.body { passages.push(Passage { source: :body(at), block }) }

  targets = targets_in(passages)
  links = link_references(edit passages, targets)
  Manuscript { passages, first_of_body, targets, links }
}

fn targets_in(passages: [Passage]) -> Map<Text, Mark> fails Problem {
  var targets = Map<Text, Mark>()
  for block, passage in passages {
    for piece, content in passage.block.pieces {
      :target(name) = content else continue
      if targets.has(name) { fail :duplicate_target(passage.source, name) }
      targets[name] = Mark { block, piece }
    }
  }

  targets
}

fn link_references(edit passages: [Passage], targets: Map<Text, Mark>) -> List<Link> fails Problem {
  var links = List<Link>()
  for block, edit passage in passages {
    passage.first_link = links.size
    for piece, content in passage.block.pieces {
      :reference(reference) = content else continue
      name = reference.target
      target = targets.get(name) else fail :unknown_target(passage.source, name)
      links.push(Link { at: Mark { block, piece }, reference, target })
    }

    passage.end_link = links.size
  }

  links
}
