# Reviews

## 2027-01-09, of ab74bd7
One bug, and it's rare. Nothing panicked, and nothing was slow.

**Tried,** from a separate package that imports this one:
- README.md's example, the demo, an empty book, each `Problem`, and heights and spaces of 2^56.
- 500,000 small books with odd text and wordings (empty, only spaces, "\r", "\r\n", Japanese), with
  figures, contents and chapters, on one side or both. All that had the default limit settled,
  within 12 passes. Another 200,000, with pictures and lines of no height, matched
  tests/compositor.stet.
- 100,000 references and listings in one block, or one each in figures, chapters or a chain of kept
  blocks, and a draft that lists 200,000. Each took under a second, and time grew in step with size.
- Books of up to 3,500 pages, with references to near and to far targets, to count their passes.

Below, blocks are measured by `settle.wrap`, with lines 1 tall and characters 1 wide.

### Bug: a one-sided book can have a numbered sheet with nothing on it
**Input.** Lines are 10 wide, and the options are `page_height: 3` and `one_sided: true`.
```stet
see = Reference {
  target: "a",
  before: "(page ",
  after: ")",
  alternatives: [Wording { when: :previous_page, text: "" }],
}

book = Book {
  body: [
    Block { pieces: [:target("a"), :text("one\ntwo\nthree "), :reference(see)], keep_together: true },
    Block { pieces: [:text("Two")], start: :right_page },
  ],
}
```
**Right answer.** Something is printed on every page. The ticket and README.md both say that no page
is left blank, and this book has no picture and no empty block.

**What it did.** It settled on three pages. Page 1 has "one", "two" and "three", page 2 has one line
with no text, and page 3 has "Two". The same happens with `floats` in place of `keep_together`, or
with neither and `fewest_lines_at_break: 1`. NOTES.md doesn't call such a page blank, because its
line may be a picture, but here it isn't one.

### For the owner to decide
Each of these is allowed by README.md or NOTES.md, and could hurt a user.
1. **Should an empty block get a sheet of its own in a one-sided book?** On pages 3 tall, take three
   lines, then an empty paragraph or a block with only a target, and then a new chapter. Page 2 has
   nothing printed on it. A stray empty paragraph at the end of a chapter is common in imported text.
2. **Is a default of 50 passes enough?** Take a catalog of 20,000 entries with no chapters, on pages
   60 tall and 40 wide. Entry i is its target, "word " `5 + i * i % 17` times, "see " and a reference
   to the next entry, which reads "below", "on the following page" or "on page N". It gives a draft
   of 881 pages that lists 292 references, and settles in 54 passes if it's allowed to. Similar books
   of 1,300 pages with `fewest_lines_at_break: 1` took 75 to 94. The draft does say that it's one.
3. **Should a target skip the spaces after it, as a reference does?** On pages 3 tall and 10 wide,
   take "one\ntwo\nsee the", a target, and " lighthouse\nend". It's cited as page 1, which has the
   space, though "lighthouse" is on page 2.
4. **Should README.md warn of lines that stick out in wide columns too?** It only speaks of narrow
   ones. A reference that cycled between "(see the next page)" and "(the tide tables for the northern
   harbors are given on page 1 of this book)" settled as a line of 75 characters in a column of 60.

The other named gaps behave as they're described: the rare cycle, the indent that keeps a line, and
the empty wording that leaves no mark in a draft.
