# Reviews

## 2027-01-09, of e16d580
Two bugs, and each is a cycle that's never broken. Both end in a draft that says it's one, so neither
prints a wrong number. Nothing panicked, and nothing was slow. The code hasn't changed since the
review below, so its bug and its questions are still open.

**Tried,** from a separate package, mostly with measuring functions that the last review didn't use:
- Lines whose height depends on their letters (bug 1).
- 20 million books of two or three blocks, with lines that can end anywhere, in which no reference
  cites its own block. All but 29 settled (bug 2).
- A breaker that hyphenates and finds the best fit for a whole paragraph. All 3,000 books settled,
  within 8 passes.
- A measuring function that fails at each of its calls in turn, and one that itself calls `lay_out`.
- 10,000 books with figures and pictures, at every pass limit up to one more than they need, and with
  every height multiplied by 1,200. Each was a draft just when the limit was too low, and the unit
  changed nothing.
- 10,000 two-sided books, some of them drafts, against affba92, from before `one_sided`. Their pages,
  references, contents and targets were the same.
- Two contents lists, titles that repeat or match a target's name, accents in a draft, and a book of
  5,000 pages in a development build (two seconds).

### Bug 1: a cycle is never broken if the wording changes its line's height
**Input.** `page_height` is 25. A line is 12 tall, or 14 if a letter goes below the baseline. The
breaks are `settle.wrap`'s, so room is treated just as README.md asks.
```stet
fn measure(galley: Galley) -> List<Line> {
  var lines = settle.wrap(galley, 40, 12, text => text.char_count()), start = 0
  for edit line in lines {
    if galley.text[start..line.end].bytes.any(byte => "gjpqy".has(byte)) { line.height = 14 }
    start = line.end
  }

  lines
}

see = Reference {
  target: "chart",
  before: "on page ",
  alternatives: [Wording { when: :overleaf, text: "overleaf" }],
}

book = Book {
  body: [
    Block { pieces: [:text("See the chart "), :reference(see)] },
    Block { pieces: [:target("chart"), :text("Chart")] },
  ],
}
```
**Right answer.** It settles, say with "See the chart overleaf" on page 1 and the chart on page 2.
SPEC.md says "breaking any oscillation", and rule 4 of NOTES.md says that a reference which keeps
moving its own target settles, with one exception that isn't this. README.md lets each line have its
own height, asks only that room be as *wide* as its widest text, and has no such case under Limits.

**What it did.** It gave a draft with "See the chart ????????", after 50 passes or 10,000. The
reference has room, and goes on swinging between "overleaf" and "on page 1".

With such a function it isn't rare. Of 300 books from tests/books.stet, each of about 200 pages that
are 550 tall and 60 wide, 110 were drafts after 200 passes. Only their references have those letters,
so real prose would give fewer. With taller digits instead, as from a second font, 7 were drafts. All
of them settled once the function also made the room as *tall* as its tallest text.

### Bug 2: two references on different pages can keep each other cycling
This is very rare, and is a wider form of the cycle under README.md's Limits.

**Input.** The measuring function is that of tests/unspaced.stet, whose lines are 12 wide and can end
anywhere. The options are `page_height: 2` and `fewest_lines_at_break: 1`. Here `see(name, when)` is a
reference to that name, with `before: "on page "` and one alternative for `when`, whose text is "".
The body's three blocks have these pieces:
```stet
[:text("xxxxxxxxxx"), see("b", :overleaf), :text("xxxx")]
[:text("xxx"), :target("a"), see("b", :next_page), :text("AAAA")]
[:text("xxx"), :target("b"), see("a", :previous_page), :text("BBBBBBBBBBB")]
```
**Right answer.** It settles. Rule 4's one exception is a reference that's beside such a target *and
cites that target*, and README.md says the same. Here each one cites a target in another block.

**What it did.** It gave a draft that lists all three references, after 50 passes or 10,000.

### For the owner to decide
Each of these is allowed by README.md or NOTES.md, or isn't mentioned there, and could hurt a user.
Lines are 1 tall and pages 10, unless it says otherwise.
1. **Should a block with only a target name the next block?** Take one line of text, then a block
   with only a target and `keep_with_next`, and then a chapter that asks for a right-hand page. The
   book settles and cites page 1, though the chapter is on page 3. Before a figure of nine lines, it
   cites page 1 for a figure on page 2. Imported text often has its anchors there. README.md says
   that a target names "where the next piece begins", and only NOTES.md covers the end of a block.
2. **Should `fewest_lines_at_break` hold beneath a figure, and in a tall kept block?** It's 2 here.
   Take two lines, a figure of nine, and a paragraph of 14. Page 2 has the figure and just the
   paragraph's ninth line. And a `keep_together` block of 11 lines leaves its last line alone on
   page 2. README.md says that the option "prevents widows and orphans".
3. **Should the first guess be able to get a book refused?** Each reference is first measured with
   the number "00", which README.md doesn't mention. Take a table row that's measured as one line, as
   tall as its text when that's wrapped at 20, on pages 1 tall. It has a target, "Row one of it, "
   and a reference to that target, which reads "here" or "on page N". It fails with
   `:taller_than_page`, though "Row one of it, here" is true and fits.
4. **Should two contents lists be told apart?** With a brief list and a full one, an entry has the
   same `source` and `style` in both. So a measuring function isn't told which list it's setting, and
   a draft lists "entry 0 of the contents" twice.

## 2027-01-09, of ab74bd7
One bug, and it's rare. Nothing panicked, and nothing was slow.

**Tried,** from a separate package that imports this one:
- README.md's example, the demo, an empty book, each `Problem`, and heights and spaces of 2^56.
- 500,000 small books with odd text and wordings (empty, only spaces, "\r", "\r\n", Japanese), with
  figures, contents and chapters, on one side or both. All that had the default limit settled,
  within 12 passes. Another 200,000, with pictures and lines of no height, matched
  tests/compositor.stet.
- 100,000 references and listings in one block, or one each in figures, chapters or a chain of kept
  blocks, and a draft that lists 200,000. Each took under a second, and time grew in step with size.
- Books of up to 3,500 pages, with references to near and to far targets, to count their passes.

Below, blocks are measured by `settle.wrap`, with lines 1 tall and characters 1 wide.

### Bug: a one-sided book can have a numbered sheet with nothing on it
**Input.** Lines are 10 wide, and the options are `page_height: 3` and `one_sided: true`.
```stet
see = Reference {
  target: "a",
  before: "(page ",
  after: ")",
  alternatives: [Wording { when: :previous_page, text: "" }],
}

book = Book {
  body: [
    Block { pieces: [:target("a"), :text("one\ntwo\nthree "), :reference(see)], keep_together: true },
    Block { pieces: [:text("Two")], start: :right_page },
  ],
}
```
**Right answer.** Something is printed on every page. The ticket and README.md both say that no page
is left blank, and this book has no picture and no empty block.

**What it did.** It settled on three pages. Page 1 has "one", "two" and "three", page 2 has one line
with no text, and page 3 has "Two". The same happens with `floats` in place of `keep_together`, or
with neither and `fewest_lines_at_break: 1`. NOTES.md doesn't call such a page blank, because its
line may be a picture, but here it isn't one.

### For the owner to decide
Each of these is allowed by README.md or NOTES.md, and could hurt a user.
1. **Should an empty block get a sheet of its own in a one-sided book?** On pages 3 tall, take three
   lines, then an empty paragraph or a block with only a target, and then a new chapter. Page 2 has
   nothing printed on it. A stray empty paragraph at the end of a chapter is common in imported text.
2. **Is a default of 50 passes enough?** Take a catalog of 20,000 entries with no chapters, on pages
   60 tall and 40 wide. Entry i is its target, "word " `5 + i * i % 17` times, "see " and a reference
   to the next entry, which reads "below", "on the following page" or "on page N". It gives a draft
   of 881 pages that lists 292 references, and settles in 54 passes if it's allowed to. Similar books
   of 1,300 pages with `fewest_lines_at_break: 1` took 75 to 94. The draft does say that it's one.
3. **Should a target skip the spaces after it, as a reference does?** On pages 3 tall and 10 wide,
   take "one\ntwo\nsee the", a target, and " lighthouse\nend". It's cited as page 1, which has the
   space, though "lighthouse" is on page 2.
4. **Should README.md warn of lines that stick out in wide columns too?** It only speaks of narrow
   ones. A reference that cycled between "(see the next page)" and "(the tide tables for the northern
   harbors are given on page 1 of this book)" settled as a line of 75 characters in a column of 60.

The other named gaps behave as they're described: the rare cycle, the indent that keeps a line, and
the empty wording that leaves no mark in a draft.
