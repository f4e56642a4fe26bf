# settle

A Stet package that lays a book out again and again, until its page references and its contents
list agree with the pages that they helped to determine. Writing "page 100" for "page 99" can rewrap
a paragraph and move the very thing that it cites. When a reference starts to go back and forth,
`settle` reserves room for each of its wordings, so that the choice no longer moves anything.

Add it with `stet add PATH/TO/THIS/FOLDER local/settle`.

```stet
import local/settle { Block, Book, Galley, Line, Listing, Options, Reference, Wording }

// Lines of 30 characters, each one unit tall. A real program would ask its font for the widths.
fn measure(galley: Galley) -> List<Line> { settle.wrap(galley, 30, 1, text => text.char_count()) }

fn main() -> u8 {
  see_map = Reference {
    target: "map",
    before: "on page ",
    alternatives: [Wording { when: :facing_page, text: "on the facing page" }],
  }

  book = Book {
    front: [Block { pieces: [:text("Contents")], contents_depth: 1 }],
    body: [
      Block { pieces: [:text("The map is "), :reference(see_map), :text(".")] },
      Block { pieces: [:text("It's now "), :reference(see_map), :text(".")], start: :new_page },
      Block {
        pieces: [:listing(Listing { title: "Map" }), :target("map"), :text("A map")],
        start: :new_page,
      },
    ],
  }

  match settle.lay_out(book, Options { page_height: 20 }, measure) {
    :settled(layout) => {
      for page in layout.pages {
        Console.print("{page.label}: {page.lines.map(line => line.text).join(" / ")}")
      }

      0
    }
    :unsettled(_draft, references) => {
      for each in references { Log.line("{each.source} can't settle on a page for {each.target}") }
      1
    }
  }
}
```
```
i: Contents / Map	3
ii: 
1: The map is on page 3.
2: It's now on the facing page.
3: A map
```
demo/main.stet prints a longer book a spread at a time, including a reference that cycles.

## What you supply
A `Book` has `front` and `body` blocks. The front matter is numbered i, ii, iii, and the body starts
from 1 on a right-hand page. A `Block` is a list of pieces:

| Piece | What it does |
|-|-|
| `:text(words)` | Prints the words. |
| `:target(name)` | Names the place where the next piece begins. |
| `:listing(Listing { title, level })` | Puts that place in the contents. |
| `:reference(Reference { … })` | Prints the first of its `alternatives` that's true, or else the page's number between `before` and `after`. |

An alternative can be for the `:same_page`, the `:facing_page`, `:overleaf`, the `:next_page` or the
`:previous_page`. A block can also have a `style` for your own use, a `start` on a `:new_page` or a
`:right_page`, `space_before`, `keep_together` and `keep_with_next`. One with a `contents_depth` is
followed by the contents down to that level. Each entry is a block with its title, a tab and its
number, in the style "contents 1", "contents 2" and so on.

`Options` has the `page_height`, the `pass_limit` (50) and the `fewest_lines_at_break` (2), which
prevents widows and orphans. Heights and widths are whole numbers of any unit.

**The measuring function** gets a `Galley`, which is a block's `text` with its references filled in,
its `style`, its `source` and a span of the text for each piece. It returns at least one `Line`,
each with its `height` and the byte at which it ends. A picture is a line with no text. If the
function fails, `lay_out` passes that failure on.

`settle.wrap` does this for plain paragraphs. If you break lines yourself, **treat a span whose
`room_for` isn't empty as one unbreakable word, as wide as the widest of those texts.** That's how
cycles are broken. The room needn't be printed, since it only leaves its line a little short.

## What you get
- `:settled(layout)` has the `pages` with their labels and placed lines, the `references` with their
  texts, the `contents`, the page of each of the `targets`, and the `blocks` as they were measured.
- `:unsettled(draft, references)` means that the pass limit came first. It lists each reference that
  was still changing, and the draft has question marks in their places.
- It fails with a `Problem` if a target is missing or named twice, if the measured lines don't cover
  their text, or if one is taller than a page.

A made-up book of 5,000 pages and 22,000 references settles in 11 passes and under two seconds.

## What's proved
- Layout ends, as long as your measuring function does. The passes that it counts never exceed the
  limit, and it only gives up on reaching that.
- In a settled layout, each reference's text is its first alternative that's true in a bound book,
  or else the label of the page that it reports for its target. That page holds the line on which
  the target begins, and the reference's own lines are on the pages that its wording assumed. The
  same goes for the page of each entry in `contents`. This is checked on every call, since it's the
  test for stopping.
- In a draft, each of the `references` is right for the pages that it reports, or else it's all
  question marks and is listed.
- The routine that fills pages keeps its lines in order, inside the page and without overlaps, and
  leaves a page blank only to reach a right-hand one.

## What's only tested
Generated books are read back from their printed lines by a proofreader that shares no logic with the
package. That and the example tests cover the rest:
- That cycles are broken, and that books settle within the default limit. A long enough chain of
  references, each moving the next one's target, could need more passes.
- That only blocks whose references changed are measured again.
- Finding a target by its name, and gathering every reference and listing.
- Passing blocks to the routine that fills pages, the rules that keep lines together, and copying
  text and positions onto the pages, including a draft's question marks.
- Where the front matter ends, how numerals are spelled, and `settle.wrap`.
