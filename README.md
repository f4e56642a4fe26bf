# settle

`settle` is a Stet package for programs that typeset books. It breaks a book into pages, and fills in
its contents list and its page references, such as "see page 99" or "on the facing page".

That's hard because a reference takes up space. Writing "page 100" for "page 99" can rewrap a
paragraph and move the very thing that it cites. So `settle` lays the book out again and again, until
every reference agrees with the pages. Each try is a *pass*, and a book whose references all agree
has *settled*. You supply the text and a function that breaks it into lines, and you get back the
pages to print.

The main rules are proved, and the rest are tested. [What's proved](#whats-proved) and
[What's only tested](#whats-only-tested) say which are which.

## Laying out a book
In your own project, run `stet add PATH/TO/THIS/FOLDER local/settle`. Then put this program in
src/main.stet, and run it with `stet run`.

```stet
import local/settle { Block, Book, Galley, Line, Listing, Options, Reference, Wording }

// Lines of 30 characters, each one unit tall. A real program would ask its font for the widths.
fn measure(galley: Galley) -> List<Line> { settle.wrap(galley, 30, 1, text => text.char_count()) }

fn main() -> u8 {
  options = Options { page_height: 10 }

  see_map = Reference {
    target: "map",
    before: "on page ",
    alternatives: [Wording { when: :facing_page, text: "on the facing page" }],
  }

  book = Book {
    front: [Block { pieces: [:text("Contents")], contents_depth: 1 }],
    body: [
      Block { pieces: [:text("The map is "), :reference(see_map), :text(".")] },
      Block { pieces: [:text("It's now "), :reference(see_map), :text(".")], start: :new_page },
      Block {
        pieces: [:listing(Listing { title: "Map" }), :target("map"), :text("A map")],
        start: :new_page,
      },
    ],
  }

  match settle.lay_out(book, options, measure) {
    :settled(layout) => {
      for page in layout.pages {
        // A line keeps the spaces or the newline at which it was broken.
        lines = page.lines.map(line => line.text.trim_end())
        Console.print("{page.label}: {lines.join(" / ")}")
      }

      0
    }
    :unsettled(_draft, references) => {
      for each in references { Log.line("{each.source} can't settle on a page for {each.target}") }
      1
    }
  }
}
```
It prints each page's number and its lines:
```
i: Contents / Map	3
ii: 
1: The map is on page 3.
2: It's now on the facing page.
3: A map
```
For a longer example, run `stet run demo/main.stet` in this folder. It prints a small book two pages
at a time. To check the package itself, run `stet prove --thorough` and then
`stet test --thorough --scripts`.

## The book
A `Book` has `front` and `body` blocks. The front matter is numbered i, ii, iii, and the body starts
from 1 on a right-hand page. A `Block` is a paragraph, a heading, a table or anything else that's
measured as one. It has a list of pieces, of four kinds.

| Piece | What it does |
|-|-|
| `:text(words)` | It prints the words. |
| `:target(name)` | It names the place where the next piece begins, so that a reference can cite it. |
| `:listing(Listing { title, level })` | It puts that place in the contents. |
| `:reference(Reference { … })` | It prints the first of its `alternatives` that's true, or else the number of its target's page between `before` and `after`. |

An alternative can be for the `:same_page`, the `:facing_page`, `:overleaf`, the `:next_page` or the
`:previous_page`. Each text that a reference could print is one of its *wordings*.

A block's other fields are optional.

| Field | What it does |
|-|-|
| `style` | It's passed to your measuring function, and means nothing to the package. |
| `start` | It asks for a `:new_page` or a `:right_page`. |
| `space_before` | It leaves space above the block. |
| `keep_together` | It keeps the block on one page, if it would fit on one. |
| `keep_with_next` | It keeps the block's last line on a page with the first line of the next block that doesn't float. |
| `floats` | It lets the block move to where it fits, while the blocks after it flow past. |
| `contents_depth` | It prints the contents after the block, down to that level. Each entry is a block with its title, a tab and its number, in the style "contents 1", "contents 2" and so on. |

A block that `floats` is a *figure*, and any other is *text*. A *chapter* begins with the body, and
at each block of text that asks for a new or a right-hand page.

`keep_with_next` gives way to `keep_together`. If a heading and its table don't fit on one page, but
the table alone does, the heading is left behind. Only a table that's itself taller than a page is
split.

## The options
Heights and widths are whole numbers of any unit.

| Option | Default | What it sets |
|-|-|-|
| `page_height` | You must give it. | It's the height that a page has for lines. |
| `pass_limit` | 50 | It's the most passes that are made. A book that hasn't settled by then comes back as a *draft*. |
| `fewest_lines_at_break` | 2 | It's the fewest lines of a block that may be left at the foot of a page or carried over to the next, which prevents widows and orphans. |
| `one_sided` | `false` | It prints on the front of each sheet only, and not on both sides. |

A figure or a `keep_together` block that's taller than a page is split where each page is full, but
has `fewest_lines_at_break` of its last lines on one page, if they'd fit on one.

## The measuring function
Your function gets a `Galley`, which is a block's `text` with its references filled in, its `style`,
its `source` in the book, and a span of the text for each piece. It returns at least one `Line`, each
with its `height` and the byte at which it ends. A picture is a line with no text. If the function
fails, `lay_out` passes that failure on.

`settle.wrap` does this for plain paragraphs. It takes "\r\n" as it does "\n", in text or in a
wording, and keeps both bytes on the line that they end. A "\r" by itself is part of a word.

### Room for a reference that cycles
A reference can *cycle*. "On the facing page" may take an extra line that pushes its target further
on, while "on page 4" is short enough to bring it back. When a reference starts to go back and forth,
`settle` reserves *room* for it, which is enough space for each wording that it has had. The choice
then moves nothing, and the book can settle. The reference's span lists those texts in `room_for`.

If you break lines yourself, **treat a span whose `room_for` isn't empty as one unbreakable word, as
wide as the widest of those texts.** The room needn't be printed, since it only leaves its line a
little short. Do as `settle.wrap` does, and go on wrapping the words and spaces that all those texts
begin or end with, while each has a word left between them. Otherwise a long reference, or a run of
them such as "9, 10, 12, " in an index, would run off the side of the page.

**A line with room is as tall as it would be with the tallest of that room's texts,** and your
function needn't see to that. When a reference changes in a block that has room, the block is
measured several times in a row: first with some text in each room, to find which lines they're on,
then with their other texts, and last as it's printed. Rooms on different lines are tried together.

If a block's last line has nothing but room, for texts of which one is empty, it stays on a page with
the line before it, if both fit on one. That holds whichever text is printed and whatever the
options, so that the room doesn't get a page to itself.

## What you get
`lay_out` ends in one of three ways.
- It returns `:settled(layout)` if every reference is right. The layout has the `pages` with their
  labels and placed lines, the `references` with their texts, the `contents`, the page of each of the
  `targets`, and the `blocks` as they were measured. A page lists its lines from top to bottom.
  `blocks`, `references` and `contents` are in the book's order, even where a figure makes their page
  numbers go backward.
- It returns `:unsettled(draft, references)` if the pass limit came first. The list has each
  reference that was still changing. The draft has the lines of the last pass, with a question mark
  for each byte of those references' words. A wording with no text leaves no mark, so go by the list.
- It fails with a `Problem` if a target is missing or named twice, if a block's measured lines don't
  cover its text in order or they split a character, or if a line is taller than a page. Each
  reference is first measured with "00" as its number. A block that's too tall like that is only
  refused if it's also too tall with each reference in its shortest wording. That's the one with the
  fewest bytes, taking 1 as the number, and on a tie the first alternative.

A made-up book of 5,000 pages and 22,000 references settles in 11 passes and under two seconds. With
one block in ten floating, it takes 14 passes.

## Floating figures
Text flows past figures in the space that they leave, so a figure that doesn't fit leaves no hole,
and may interrupt a paragraph. To try it, give the first program this `book`:
```stet
book = Book {
  body: [
    Block { pieces: [:text("Six\nlines\nabout\nthe\nmap\n"), :reference(see_map)] },
    Block {
      pieces: [:target("map"), :text("A\nmap\nof\nfive\nlines")],
      space_before: 1,
      floats: true,
    },
    Block { pieces: [:text("And\nthe\ntext\ngoes\non\npast\nit")] },
  ],
}
```
It then prints:
```
1: Six / lines / about / the / map / on page 2 / And / the / text / goes
2: A / map / of / five / lines / on / past / it
```
- **A figure is reached** once the last line of text before it is placed, along with all lines kept
  with that one. `keep_with_next` joins a block to the next block of text. A figure's own `start`,
  `keep_together` and `keep_with_next` are ignored.
- **It goes at the foot** of that page if it fits with its `space_before`, and no earlier figure is
  waiting. Figures there are stacked in order, and the last ends at `page_height`.
- **Otherwise it waits.** Each new page begins with the waiting figures, up to the first that
  doesn't fit. Here a figure's `space_before` goes beneath it, and may run off the page. Text goes
  on below without its own space, unless its next run of kept lines doesn't fit. If fewer than
  `fewest_lines_at_break` lines of a block would go there, with more to follow, none does.
- **One that's taller than a page** begins at the top of an empty one, and is split as a tall
  `keep_together` block is. No other figure is split.
- **Figures stay in their chapter.** Before text that asks for a new or a right-hand page, and at
  the end of the front matter and of the body, those that are waiting get pages with no text. A
  blank page comes after them, if one is still needed. A figure with no text before it in the front
  matter, or in the body, begins that part's first page.
- **References follow the figure.** Its targets, listings and references are on the page where it's
  printed. It isn't measured again because it moved.

## Anchors
Imported text often has a target in a block of its own. Such a block is an *anchor* if it has only
targets and listings, has `keep_with_next`, neither floats nor asks for contents, and comes straight
before a figure, the start of a chapter or another anchor. **Its targets and listings are on the page
where the next block that isn't an anchor begins.** Its own empty line is placed like any other.

## Printing on one side
A thesis or a report is often printed on the front of each sheet only. To try that, give the first
program these `options`:
```stet
options = Options { page_height: 10, one_sided: true }
```
It then prints:
```
i: Contents / Map	3
1: The map is on page 3.
2: It's now on page 3.
3: A map
```
- **Every page's `side` is right.** The backs aren't pages, so they aren't listed or numbered.
- **No page is left blank.** Text that asks for a right-hand page gets the next new one. It still
  begins a chapter, so figures that are waiting are printed before it.
- **The body begins straight after the front matter,** and is numbered from 1. `front_pages` may be
  odd.
- **No page is facing or overleaf,** since both would be the back of a sheet. A reference skips those
  alternatives, and takes a later one that's true, such as `:next_page`, or else the number.

Lines and figures are placed on each page by the same rules as in a two-sided book.

## Limits
- **A block with no text keeps its targets, unless it's an anchor,** since it may be a picture. So
  without `keep_with_next`, a target in a block of its own is cited on that block's page, which may
  be before its chapter or figure. The same goes for one that a `keep_together` block leaves behind.
- **A settled book can have a line that sticks out, with no warning.** Once a reference has room,
  the words in which its texts differ stay one word, even if they're wider than a line or hold a
  newline. In a column of 16 characters, "on the facing page" sticks out if it has room for "page 4"
  too, and a longer wording can do so in a wide column. To check their lines, find the references
  that have room. In the first program, this would go in the `:settled` arm:
  ```stet
  for each in layout.references {
    span = layout.blocks[each.at.block].spans[each.at.piece]
    if not span.room_for.is_empty() { Console.print("{each.source} has room for {span.room_for}") }
  }
  ```
- **One rare cycle may end in a draft.** A target straight before a wording with no text, at the end
  of a page, goes with what's printed next, so that it's cited on the right page. The wording's room
  then doesn't hold it still, and a reference that cites it may never settle. The cycle can take in
  references from other blocks too. That takes a line breaker of your own, since `settle.wrap` never
  breaks there.
- **Two contents lists have the same sources and styles.** So your measuring function isn't told
  which list an entry is in, and a draft may list the same `source` twice.
- **A sheet can still come out empty.** An empty block may be a picture, so it can get one, and so
  can an anchor. So can the room for a wording with no text, if it's a whole block, if it can't share
  a page with the line before it, or if that line is empty too. Even a space after the room counts
  as text, and then the two lines aren't held together.
- **A line that's too tall in a wording that the pages call for is refused on any pass,** even if
  later passes would have led to a wording that fits.
- **A target before a space stays with that space,** so the word after it may be on the next page.
- **A long catalog can need more than the default 50 passes,** if each reference moves the next
  one's target. One of 20,000 entries with no chapters took 54. Raise `pass_limit` if you get a
  draft.
- **An indent can leave a blank line.** In `settle.wrap`, one that doesn't fit on a line with its
  first word keeps a line to itself.

## What's proved
These hold for every layout that `lay_out` returns, whether it's settled or a draft. They're the
claims at the top of that function.
- **It's your book.** `blocks` has each of your blocks and the contents entries that they ask for,
  in order and in your words. `references`, `contents` and `targets` have each of your references,
  listings and targets once, and `references` also has each printed contents entry's number. They
  have nothing else.
- **References lead to the right page.** Each is linked to the target of its own name, and a contents
  entry to its own listing. The page that's given for a target or a listing is the one that has that
  place in the text. For one in an anchor, it's the first page of the next block that isn't an
  anchor. A reference is worded for the pages that its own words are on.
- **The pages say what the blocks say.** Read in order, each block's lines give its whole text once.
  By their `top` and `height`, each line is below those listed before it on its page, and none runs
  off the foot of the page.
- **The text is in order, and so are the figures.** No figure is printed ahead of the text before
  it.
- **Figures stay in their chapter,** and so does text. Each chapter ends on an earlier page than the
  next begins.
- **A figure or a `keep_together` block is on one page,** if its lines would fit on one.
- **The numbering is right.** The front matter is on pages labeled i, ii, iii, and the body starts on
  page 1, which is a right-hand page. Neither skips a number.
- **A one-sided book has no blank page,** in that each has at least one line. But that line may have
  no text, so **a sheet can still come out empty** in the ways that Limits lists. Every
  page is a right-hand one.
- **In a settled layout, every reference is worded truly.** It's printed as its first alternative
  that's true, or else with the number of its target's page. No alternative is true of a reference
  that's split between two pages, and "facing page" and "overleaf" are never true in a one-sided
  book. This rule is checked on every call, since layout only settles once it holds.
- **In a draft, every wrong reference is listed,** and any words that it had are printed as question
  marks. The others are worded truly. The list isn't empty, and each item has a `measured` text
  that's wrong for the draft's pages and a `wanted` one that's right.
- **Layout ends,** as long as your measuring function does. It paginates `passes` times, which is
  never more than the limit, and it only gives up on reaching that.

Each of these is proved of one step inside `lay_out`. That it holds from your book to the finished
pages is only tested.
- Every line and picture that you measured is on a page, with its height. Making a line taller for
  its room never moves its end, shrinks it or makes it taller than a page.
- Lines that are kept together are split in just two places: where they've filled a page by
  themselves, or before a `keep_together` block that couldn't share any page with the kept lines
  above it. A page counts as full if it has no room for a block's last lines that go on one page.
- A figure only turns a page where its next line doesn't fit. The one exception is for last lines
  that go to the next page together, because they'd fit there and not on this one. Those are
  `fewest_lines_at_break` lines, or a line of empty room and the one before it. Telling whether a
  line is empty room is only tested.
- Text that asks for a right-hand page begins on one, and a page is left blank only to reach one.
- Names and measured lines are refused for just the faults that "What you get" lists.
- After the first pass, a block is measured again only when one of its references has just changed.

The proofs don't rule out a panic, and don't say that a book will settle, or how wide a line is.

## What's only tested
Generated books have figures, anchors, pictures, lines of several heights, and from 0 to 4
`fewest_lines_at_break`, on one side of the paper or both. One test helper, the proofreader, reads
them back from their printed lines. Another, the compositor, works out in a slow and plain way where
each line belongs. Neither shares any logic with the package. Other books have wordings with no text,
and lines that can end anywhere or are as tall as their letters. These and the example tests check
the following, which isn't proved.
- Cycles are broken, whether their wordings differ in width or in height, and books settle within the
  default limit. Limits has the exceptions.
- A line with room is as tall as its tallest text, and a last line of empty room stays with the line
  before it.
- A valid book is accepted, even if it's too tall with the first guess, and an invalid one gets the
  right `Problem`.
- A block's `space_before` and `keep_with_next` are followed. So is `fewest_lines_at_break`, even
  beneath a figure and at the end of a block that's taller than a page. Such a block is split in the
  right place, and a page doesn't end early for no reason.
- A figure goes to the right place in its chapter. That covers when it's reached, whether it's at the
  foot of that page or the top of a later one, and how figures are stacked and spaced. Its own
  `start`, `keep_together` and `keep_with_next` are ignored.
- A one-sided book's pages hold the same lines as those of a two-sided book with the same words, once
  its blank pages are taken out.
- The lines on the pages, and a draft's `measured` texts, are those of your function's last call for
  each block, apart from the heights that room adds. It's never called twice running with the same
  text, unless a room is empty.
- A target, a listing or an empty wording is on the right line when it's at the same byte as a line
  with no text, such as a picture. The proof allows that line or the one with the text that follows.
  It also allows an empty wording that has room to be on either side of a break.
- Contents entries have the right styles, a draft's list is in the book's order, and `settle.wrap`
  breaks lines as it's said to above.
