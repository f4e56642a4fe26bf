# Notes

## Open questions
- Should a last line with only empty room and spaces stay with the line before it? The rule is for
  "nothing but room", so today it doesn't, and such a line can still get a sheet to itself.

## Rules that must always hold
A *figure* is a block that `floats`, and any other block is *text*.

1. In a settled book, every reference and contents entry names the page that its target is on. One
   to or from a figure is true of where that figure is printed. The targets and listings of an
   *anchor*, which README.md defines, are on the page where its chapter or figure begins.
2. Wording such as "on the facing page" is never printed where it's false. That covers a draft,
   which masks each reference that's still wrong.
3. Layout stops within the pass limit, and lists every reference that hasn't settled.
4. A reference that keeps moving its own target gets room for each of its wordings, and settles,
   whether they differ in width or in height. There's one exception, since rule 1 comes first. With
   a user's own line breaker, a page may end on a target and then a wording with no text. A
   reference that cites that target may go on cycling, and end in a draft. That cycle can also take
   in references from other blocks.
5. Every line is printed once, and none overlaps another or runs off its page. The text's lines are
   in order, and so are the figures'.
6. A block is measured again only if one of its references has just changed.
7. Front matter is numbered i, ii, iii, and the body starts from 1 on a right-hand page.
8. A block that's kept together, and would fit on an empty page, is never split between pages,
   whatever its neighbors ask for.
9. `settle.wrap` breaks plain text at the same words whether its lines end in "\n" or "\r\n".
10. A figure is on one page if it would fit on one.
11. A figure is never printed ahead of the text before it, or outside its chapter. A chapter begins
    at each block of text that asks for a new page or a right-hand one, and at the start of the
    body.
12. A `one_sided` book has no blank page, and its page numbers have no gaps. Every page is a
    right-hand one.

## Other rules
- A book is bound, and its first page is a right-hand one. It's printed on both sides unless it's
  `one_sided`.
- In a two-sided book, a blank page before the body belongs to the front matter, and blank pages
  have labels like any other. The last page of the front matter faces page 1.
- "Overleaf" only looks forward, from a right-hand page to its back.
- In a `one_sided` book, what faces a page and what's overleaf are both the backs of sheets, which
  aren't pages. So by rule 2 those wordings are never used. The next and the previous page are those
  of the next and the previous sheet.
- A blank page is one with no lines. A line with no text may be a picture, so its page isn't blank.
- A reference is settled only in its first true wording, so "on page 5" never stands where "on the
  facing page" was offered and is true.
- A draft keeps the lines of the last pass. It has one question mark for each byte of a listed
  reference's words, and none for a wording with no text. Its list is what counts.
- A reference that's split between two pages gives the number, since no wording is true from both.
- A target at the very end of a block is on that block's last line, unless the block is an anchor.
- A block with no pieces at all can be an anchor, but one with an empty `:text` can't.
- The start of the body is the start of a chapter, so an anchor at the end of the front matter leads
  to page 1.
- A target straight before a wording with no text, at the end of a page, goes with what's printed
  next, even if that wording has room.
- A target or a listing at the same byte as a picture comes before it, so it's on the picture's page.
- A reference is on the pages that have its words. Spaces, tabs and newlines at its ends don't count,
  and a draft prints them as they are.
- A wording with no text goes with what follows it, until it has room. Then it's where that room is.
- A last line with several rooms stays with the line before it only if each has an empty text, and
  the line has nothing else, not even a space. The two are then lines that are kept together.
- Room is reserved when a reference returns to an earlier text, if lines have moved with one of its
  changes. It covers every text that the reference has had, and stays for the rest of that layout.
- Where rooms share a line, each one's texts are tried with the others held still. If some texts are
  printed together that make the line taller yet, it stays that tall while only its block's rooms
  change their texts.
- If a room's other text would make its line taller than a page, it doesn't count toward that line's
  height, and doesn't get the book refused until the pages call for it.
- A reference's shortest wording may be one that could never be true, such as "overleaf" in a
  one-sided book. Like "00", it's only a guess, and gets no room unless the pages call for it.
- `settle.wrap` keeps the words in which a cycling reference's texts differ as one word, even if
  they're wider than a line or hold a newline, and the book settles. Such a newline ends no line, and
  is measured with those words as "\n", whichever way it's written.
- In `settle.wrap`, an indent that doesn't fit on a line with its first word keeps a line to itself.
- `keep_with_next` gives way to `keep_together`. Imagine lines that are kept together filling pages
  from the top of an empty one. Where a `keep_together` block would fit on an empty page, but not in
  what's left of its page, the block before is no longer kept with it, and the filling goes on from
  the top. Each part is then placed by the usual rules. A contents entry is such a block.
- Lines that are still kept together but are taller than a page start a new page, and split where
  it's full, or has no room for last lines that README.md keeps on one page. Those lines come first,
  even if the page before is then left with fewer than `fewest_lines_at_break`.
- A block that asks for a new page gets it, even if the block before is kept with it.
- The space before a block is dropped at the top of a page.
- A figure is reached once the last line of text before it is placed, along with all lines kept with
  that one. Where `keep_with_next` has given way, the block after it isn't one of those lines.
- Kept lines that are taller than a page never fit beneath a figure, so they begin on the first page
  that has none.
- If the space beneath a figure runs off the page, nothing else goes there, even if it has no
  height.
- Figures that open the front matter or the body get pages of their own, if the first text after
  them asks for a new page or a right-hand one.
- The contents entries that a figure asks for are text, and don't float with it.
- A figure is only split between its lines, so one with a line that's taller than a page is refused.
- "\r\n" is a newline even if its bytes are in different pieces. But where the "\n" would come from a
  reference with room, each of its texts must begin with it, so that the choice moves no lines.
- Roman numerals above 3,999 repeat m.
- An unsettled contents entry is reported with its title as its target.
