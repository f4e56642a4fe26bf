# settle

A Stet package that lays a book out again and again, until its page references and its contents
list agree with the pages that they helped to determine. Writing "page 100" for "page 99" can rewrap
a paragraph and move the very thing that it cites. When a reference starts to go back and forth,
`settle` reserves room for each of its wordings, so that the choice no longer moves anything.

Add it with `stet add PATH/TO/THIS/FOLDER local/settle`.

```stet
import local/settle { Block, Book, Galley, Line, Listing, Options, Reference, Wording }

// Lines of 30 characters, each one unit tall. A real program would ask its font for the widths.
fn measure(galley: Galley) -> List<Line> { settle.wrap(galley, 30, 1, text => text.char_count()) }

fn main() -> u8 {
  see_map = Reference {
    target: "map",
    before: "on page ",
    alternatives: [Wording { when: :facing_page, text: "on the facing page" }],
  }

  book = Book {
    front: [Block { pieces: [:text("Contents")], contents_depth: 1 }],
    body: [
      Block { pieces: [:text("The map is "), :reference(see_map), :text(".")] },
      Block { pieces: [:text("It's now "), :reference(see_map), :text(".")], start: :new_page },
      Block {
        pieces: [:listing(Listing { title: "Map" }), :target("map"), :text("A map")],
        start: :new_page,
      },
    ],
  }

  match settle.lay_out(book, Options { page_height: 20 }, measure) {
    :settled(layout) => {
      for page in layout.pages {
        Console.print("{page.label}: {page.lines.map(line => line.text).join(" / ")}")
      }

      0
    }
    :unsettled(_draft, references) => {
      for each in references { Log.line("{each.source} can't settle on a page for {each.target}") }
      1
    }
  }
}
```
```
i: Contents / Map	3
ii: 
1: The map is on page 3.
2: It's now on the facing page.
3: A map
```
demo/main.stet prints a longer book a spread at a time, including a reference that cycles and a
figure that floats.

## What you supply
A `Book` has `front` and `body` blocks. The front matter is numbered i, ii, iii, and the body starts
from 1 on a right-hand page. A `Block` is a list of pieces:

| Piece | What it does |
|-|-|
| `:text(words)` | Prints the words. |
| `:target(name)` | Names the place where the next piece begins. |
| `:listing(Listing { title, level })` | Puts that place in the contents. |
| `:reference(Reference { … })` | Prints the first of its `alternatives` that's true, or else the page's number between `before` and `after`. |

An alternative can be for the `:same_page`, the `:facing_page`, `:overleaf`, the `:next_page` or the
`:previous_page`. A block can also have a `style` for your own use, a `start` on a `:new_page` or a
`:right_page`, `space_before`, `keep_together`, `keep_with_next` and `floats`. One with a
`contents_depth` is followed by the contents down to that level. Each entry is a block with its
title, a tab and its number, in the style "contents 1", "contents 2" and so on.

Imported text often has a target in a block of its own. A block is an *anchor* if it has only targets
and listings, has `keep_with_next`, neither floats nor asks for contents, and comes straight before a
figure, the start of a chapter or another anchor. **Its targets and listings are on the page where
the next block that isn't an anchor begins.** Its own empty line is placed like any other.

`keep_with_next` gives way to `keep_together`. If a heading and its table don't fit on one page, but
the table alone does, the heading is left behind. Only a table that's itself taller than a page is
split.

`Options` has the `page_height`, the `pass_limit` (50) and the `fewest_lines_at_break` (2), which
prevents widows and orphans. A book is printed on both sides of the paper unless `one_sided` is on.
Heights and widths are whole numbers of any unit.

A figure or a `keep_together` block that's taller than a page is split where each page is full, but
has `fewest_lines_at_break` of its last lines on one page, if they'd fit on one.

**The measuring function** gets a `Galley`, which is a block's `text` with its references filled in,
its `style`, its `source` and a span of the text for each piece. It returns at least one `Line`,
each with its `height` and the byte at which it ends. A picture is a line with no text. If the
function fails, `lay_out` passes that failure on.

`settle.wrap` does this for plain paragraphs. It takes "\r\n" as it does "\n", in text or in a
wording, and keeps both bytes on the line that they end. A "\r" by itself is part of a word.

If you break lines yourself, **treat a span whose `room_for` isn't empty as one unbreakable word, as
wide as the widest of those texts.** That's how cycles are broken. The room needn't be printed,
since it only leaves its line a little short. Do as `settle.wrap` does, and go on wrapping the words
and spaces that all those texts begin or end with, while each has a word left between them.
Otherwise a long reference, or a run of them such as "9, 10, 12, " in an index, would run off the
side of the page.

**A line with room is as tall as it would be with the tallest of that room's texts,** and your
function needn't see to that. When a reference changes in a block that has room, the block is
measured several times in a row: first with some text in each room, to find which lines they're on,
then with their other texts, and last as it's printed. Rooms on different lines are tried together.

If a block's last line has nothing but room, for texts of which one is empty, it stays on a page with
the line before it, if both fit on one. That holds whichever text is printed and whatever the
options, so that the room doesn't get a page to itself.

## Floating figures
A block that `floats` is a *figure*, and any other is *text*. Text flows past figures in the room
that they leave, so a figure that doesn't fit leaves no hole, and may interrupt a paragraph.
```stet
body: [
  Block { pieces: [:text("Six\nlines\nabout\nthe\nmap\n"), :reference(see_map)] },
  Block {
    pieces: [:target("map"), :text("A\nmap\nof\nfive\nlines")],
    space_before: 1,
    floats: true,
  },
  Block { pieces: [:text("And\nthe\ntext\ngoes\non\npast\nit")] },
]
```
On pages of ten lines, that gives:
```
1: Six / lines / about / the / map / on page 2 / And / the / text / goes
2: A / map / of / five / lines / on / past / it
```
- **A figure is reached** once the last line of text before it is placed, along with all lines kept
  with that one. `keep_with_next` joins a block to the next block of text. A figure's own `start`,
  `keep_together` and `keep_with_next` are ignored.
- **It goes at the foot** of that page if it fits with its `space_before`, and no earlier figure is
  waiting. Figures there are stacked in order, and the last ends at `page_height`.
- **Otherwise it waits.** Each new page begins with the waiting figures, up to the first that
  doesn't fit. Here a figure's `space_before` goes beneath it, and may run off the page. Text goes
  on below without its own space, unless its next run of kept lines doesn't fit. If fewer than
  `fewest_lines_at_break` lines of a block would go there, with more to follow, none does.
- **One that's taller than a page** begins at the top of an empty one, and is split as a tall
  `keep_together` block is. No other figure is split.
- **Figures stay in their chapter.** Before text that asks for a new or a right-hand page, and at
  the end of the front matter and of the body, those that are waiting get pages with no text. A
  blank page comes after them, if one is still needed. A figure with no text before it in the front
  matter, or in the body, begins that part's first page.
- **References follow the figure.** Its targets, listings and references are on the page where it's
  printed. It isn't measured again because it moved.

## Printing on one side
`Options { page_height: 20, one_sided: true }` lays the same book out for the front of each sheet
only, as for a thesis or a report. The example at the top then gives:
```
i: Contents / Map	3
1: The map is on page 3.
2: It's now on page 3.
3: A map
```
- **Every page's `side` is right.** The backs aren't pages, so they aren't listed or numbered.
- **No page is left blank.** Text that asks for a right-hand page gets the next new one. It still
  begins a chapter, so figures that are waiting are printed before it.
- **The body begins straight after the front matter,** and is numbered from 1. `front_pages` may be
  odd.
- **No page is facing or overleaf,** since both would be the back of a sheet. A reference skips those
  alternatives, and takes a later one that's true, such as `:next_page`, or else the number.

Lines and figures are placed on each page by the same rules as in a two-sided book.

## What you get
- `:settled(layout)` has the `pages` with their labels and placed lines, the `references` with their
  texts, the `contents`, the page of each of the `targets`, and the `blocks` as they were measured.
  A page lists its lines from top to bottom. `blocks`, `references` and `contents` are in the book's
  order, even where a figure makes their page numbers go backward.
- `:unsettled(draft, references)` means that the pass limit came first. It lists each reference that
  was still changing, and the draft has a question mark for each byte of their words. A wording with
  no text leaves no mark, so go by the list.
- It fails with a `Problem` if a target is missing or named twice, if a block's measured lines don't
  cover its text in order or they split a character, or if a line is taller than a page. Each
  reference is first measured with "00" as its number. A block that's too tall like that is only
  refused if it's also too tall with each reference in its shortest wording. That's the one with the
  fewest bytes, taking 1 as the number, and on a tie the first alternative.

A made-up book of 5,000 pages and 22,000 references settles in 11 passes and under two seconds. With
one block in ten floating, it takes 14 passes.

## Limits
- **A block with no text keeps its targets, unless it's an anchor,** since it may be a picture. So
  without `keep_with_next`, a target in a block of its own is cited on that block's page, which may
  be before its chapter or figure. The same goes for one that a `keep_together` block leaves behind.
- **A settled book can have a line that sticks out, with no warning.** Once a reference has room,
  the words in which its texts differ stay one word, even if they're wider than a line or hold a
  newline. In a column of 16 characters, "on the facing page" sticks out if it has room for "page 4"
  too, and a longer wording can do so in a wide column. To check their lines, find the references
  that have room:
  ```stet
  layout.references.filter(each => {
    not layout.blocks[each.at.block].spans[each.at.piece].room_for.is_empty()
  })
  ```
- **One rare cycle may end in a draft.** A target straight before a wording with no text, at the end
  of a page, goes with what's printed next, so that it's cited on the right page. The wording's room
  then doesn't hold it still, and a reference that cites it may never settle. The cycle can take in
  references from other blocks too. That takes a line breaker of your own, since `settle.wrap` never
  breaks there.
- **Two contents lists have the same sources and styles.** So your measuring function isn't told
  which list an entry is in, and a draft may list the same `source` twice.
- **A sheet can still come out empty.** An empty block may be a picture, so it can get one, and so
  can an anchor. So can the room for a wording with no text, if it's a whole block, if it can't share
  a page with the line before it, or if that line is empty too. Even a space after the room counts
  as text, and then the two lines aren't held together.
- **A line that's too tall in a wording that the pages call for is refused on any pass,** even if
  later passes would have led to a wording that fits.
- **A target before a space stays with that space,** so the word after it may be on the next page.
- **A long catalog can need more than the default 50 passes,** if each reference moves the next
  one's target. One of 20,000 entries with no chapters took 54. Raise `pass_limit` if you get a draft.
- **An indent can leave a blank line.** In `settle.wrap`, one that doesn't fit on a line with its
  first word keeps a line to itself.

## What's proved
These hold for every layout that `lay_out` returns, whether it's settled or a draft. They're the
claims at the top of that function.
- **It's your book.** `blocks` has each of your blocks and the contents entries that they ask for,
  in order and in your words. `references`, `contents` and `targets` have each of your references,
  listings and targets once, and `references` also has each printed contents entry's number. They
  have nothing else.
- **References lead to the right page.** Each is linked to the target of its own name, and a contents
  entry to its own listing. The page that's given for a target or a listing is the one that has that
  place in the text. For one in an anchor, it's the first page of the next block that isn't an
  anchor. A reference is worded for the pages that its own words are on.
- **The pages say what the blocks say.** Read in order, each block's lines give its whole text once.
  By their `top` and `height`, each line is below those listed before it on its page, and none runs
  off the foot of the page.
- **The text is in order, and so are the figures.** No figure is printed ahead of the text before
  it.
- **Figures stay in their chapter,** and so does text. Each chapter ends on an earlier page than the
  next begins. A chapter begins with the body, and at text that asks for a new or a right-hand page.
- **A figure or a `keep_together` block is on one page,** if its lines would fit on one.
- **The numbering is right.** The front matter is on pages labeled i, ii, iii, and the body starts on
  page 1, which is a right-hand page. Neither skips a number.
- **A one-sided book has no blank page,** in that each has at least one line. But that line may have
  no text, so **a sheet can still come out empty** in the ways that Limits lists. Every
  page is a right-hand one.
- **In a settled layout, every reference is worded truly.** It's printed as its first alternative
  that's true, or else with the number of its target's page. No alternative is true of a reference
  that's split between two pages, and "facing page" and "overleaf" are never true in a one-sided
  book. This rule is checked on every call, since layout only settles once it holds.
- **In a draft, every wrong reference is listed,** and any words that it had are printed as question
  marks. The others are worded truly. The list isn't empty, and each item has a `measured` text
  that's wrong for the draft's pages and a `wanted` one that's right.
- **Layout ends,** as long as your measuring function does. It paginates `passes` times, which is
  never more than the limit, and it only gives up on reaching that.

Each of these is proved of one step inside `lay_out`. That it holds from your book to the finished
pages is only tested.
- Every line and picture that you measured is on a page, with its height. Making a line taller for
  its room never moves its end, shrinks it or makes it taller than a page.
- Lines that are kept together are split in just two places: where they've filled a page by
  themselves, or before a `keep_together` block that couldn't share any page with the kept lines
  above it. A page counts as full if it has no room for a block's last lines that go on one page.
- A figure only turns a page where its next line doesn't fit, or where its last lines go to the next
  page together. Those are `fewest_lines_at_break` lines, or a line of empty room and the one before.
- Text that asks for a right-hand page begins on one, and a page is left blank only to reach one.
- Names and measured lines are refused for just the faults that "What you get" lists.
- After the first pass, a block is measured again only when one of its references has just changed.

The proofs don't rule out a panic, and don't say that a book will settle, or how wide a line is.

## What's only tested
Generated books have figures, anchors, pictures, lines of several heights, and from 0 to 4
`fewest_lines_at_break`, on one side of the paper or both. A proofreader reads them back from their
printed lines, and a plain compositor works out where each line belongs. Neither shares any logic
with the package. Other books have wordings with no text, and lines that can end anywhere or are as
tall as their letters. These and the example tests cover the rest:
- That cycles are broken, whether their wordings differ in width or in height, and that books settle
  within the default limit. Limits has the exceptions.
- How tall a line with room is, and that a last line of empty room stays with the line before it.
- That a valid book is accepted, even if it's too tall with the first guess, and which `Problem` an
  invalid one gets.
- That a block's `space_before` and `keep_with_next` are followed, along with
  `fewest_lines_at_break`, also beneath a figure and at the end of a block that's taller than a page.
  Also where such a block is split, and that a page doesn't end early for no reason.
- Where in its chapter a figure goes: when it's reached, whether it's at the foot of that page or
  the top of a later one, and how figures are stacked and spaced. Also that its own `start`,
  `keep_together` and `keep_with_next` are ignored.
- That a one-sided book's pages hold the same lines as those of a two-sided book with the same
  words, once its blank pages are taken out.
- That the lines on the pages, and a draft's `measured` texts, are those of your function's last call
  for each block, apart from the heights that room adds. Also that it's never called twice running
  with the same text, unless a room is empty.
- Which line a target, a listing or an empty wording is on when it's at the same byte as a line with
  no text, such as a picture. The proof allows that line or the one with the text that follows. It
  also allows an empty wording that has room to be on either side of a break.
- The styles of contents entries, the order of a draft's list, and `settle.wrap`.
