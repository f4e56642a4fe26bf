# Notes
README.md explains the words that are used here, such as *figure*, *chapter*, *anchor* and *room*.

## Rules that must always hold
1. In a settled book, every reference and contents entry names the page that its target is on. One
   to or from a figure is true of where that figure is printed. The targets and listings of an
   anchor are on the page where its chapter or figure begins.
2. Wording such as "on the facing page" is never printed where it's false. That covers a draft,
   which masks each reference that's still wrong.
3. Layout stops within the pass limit, and lists every reference that hasn't settled.
4. A reference that keeps moving its own target gets room for each of its wordings, and settles,
   whether they differ in width or in height. There's one exception, since rule 1 comes first. With
   a user's own line breaker, a page may end on a target and then a wording with no text. A
   reference that cites that target may go on cycling, and end in a draft. That cycle can also take
   in references from other blocks.
5. Every line is printed once, and none overlaps another or runs off its page.
6. The text's lines are in order, and so are the figures'. A figure is never printed ahead of the
   text before it, or outside its chapter.
7. A figure or a block that's kept together is never split between pages if it would fit on an empty
   one, whatever its neighbors ask for.
8. Front matter is numbered i, ii, iii, and the body starts from 1 on a right-hand page, with no
   gaps. In a `one_sided` book, every page is a right-hand one, and none is blank.
9. A block is measured again only if one of its references has just changed.
10. `settle.wrap` breaks plain text at the same words whether its lines end in "\n" or "\r\n".

## Other rules
### Pages
- A book's first page is a right-hand one.
- In a two-sided book, a blank page before the body belongs to the front matter, and blank pages
  have labels like any other. The last page of the front matter faces page 1.
- Roman numerals above 3,999 repeat m.

### Targets and references
- "Overleaf" only looks forward, from a right-hand page to its back.
- A target at the very end of a block is on that block's last line, unless the block is an anchor.
- A block with no pieces at all can be an anchor, but one with an empty `:text` can't.
- A target or a listing at the same byte as a picture comes before it, so it's on the picture's page.
- A reference is on the pages that have its words. Spaces, tabs and newlines at its ends don't count,
  and a draft prints them as they are.
- A wording with no text goes with what follows it, until it has room. Then it's where that room is.
- A reference's shortest wording may be one that could never be true, such as "overleaf" in a
  one-sided book. Like "00", it's only a guess, and gets no room unless the pages call for it.
- An unsettled contents entry is reported with its title as its target.

### Room
- Room is reserved when a reference returns to an earlier text, if lines have moved with one of its
  changes. It covers every text that the reference has had, and stays for the rest of that layout.
- Where rooms share a line, each one's texts are tried with the others held still. If some texts are
  printed together that make the line taller yet, it stays that tall while only its block's rooms
  change their texts.
- If a room's other text would make its line taller than a page, it doesn't count toward that line's
  height, and doesn't get the book refused until the pages call for it.
- Lines that are measured only to find the height of a room's other text aren't checked, so where
  they end can't get the book refused.
- A last line with several rooms stays with the line before it only if each has an empty text. A
  last line of empty room and the line before it count as lines that are kept together.

### Page breaks
- A block that asks for a new page gets it, even if the block before is kept with it.
- The space before a block is dropped at the top of a page.
- To find where `keep_with_next` gives way, imagine lines that are kept together filling pages from
  the top of an empty one. Where a `keep_together` block would fit on an empty page, but not in
  what's left of its page, the block before is no longer kept with it, and the filling goes on from
  the top. Each part is then placed by the usual rules, so a figure between the two blocks is
  reached with the first. A contents entry is a `keep_together` block.
- Lines that are still kept together but are taller than a page begin on the first new page that has
  no figure. They split where it's full, or has no room for last lines that README.md keeps on one
  page. Those lines come first, even if the page before is then left with fewer than
  `fewest_lines_at_break`.

### Figures
- If the space beneath a figure runs off the page, nothing else goes there, even if it has no
  height.
- Figures that open the front matter or the body get pages of their own, if the first text after
  them asks for a new page or a right-hand one.
- The contents entries that a figure asks for are text, and don't float with it.

### `settle.wrap`
- A newline among the words in which a room's texts differ ends no line. It's measured with those
  words as "\n", whichever way it's written.
- "\r\n" is a newline even if its bytes are in different pieces. But where the "\n" would come from a
  reference with room, each of its texts must begin with it, so that the choice moves no lines.
