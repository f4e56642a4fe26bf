# Notes

## Open questions
- Does "“facing page” is used only when true" cover a result that didn't settle? It's taken to, so
  such a result shows question marks in place of each reference that's still changing.
- Must a draft show a mark for every listed reference? It keeps the lines of the last pass, with a
  question mark for each byte. So a false wording with no text is listed but can't be seen, and the
  marks for "на странице 5" take nearly twice its width. The alternative is a fixed mark such as
  "??", which would have to be measured, and could move the pages again.
- Is a reference settled if it's true, but a wording that the author prefers is true as well? It's
  taken not to be, so "on page 5" never stands where "on the facing page" was offered and is true.
- Which page is a target on, if a wording with no text comes straight after it, and then the page
  ends? It's taken to go with what's printed next, so the wording's room doesn't hold it still. A
  reference right beside it that cites it may then never settle, against rule 4, and is listed.
  `settle.wrap` never breaks there. The alternative is to cite the page that has the empty room.
- What if the words in which a cycling reference's texts differ are wider than a line, or have a
  newline among them? `settle.wrap` keeps them as one word, so the book settles, but that line sticks
  out, with no warning. The alternative is to wrap them, and return a draft if the cycle goes on.

## Rules that must always hold
1. In a settled book, every reference and contents entry names the page that its target is on.
2. Wording such as "on the facing page" is never printed where it's false.
3. Layout stops within the pass limit, and lists every reference that hasn't settled.
4. A reference that keeps moving its own target gets room for each of its wordings, and settles.
5. Every line is printed once, in order, and none overlaps another or runs off its page.
6. A block is measured again only if one of its references has changed.
7. Front matter is numbered i, ii, iii, and the body starts from 1 on a right-hand page.
8. A block that's kept together, and would fit on an empty page, is never split between pages,
   whatever its neighbors ask for.
9. `settle.wrap` breaks plain text at the same words whether its lines end in "\n" or "\r\n".

## Other rules
- A book is bound and printed on both sides, and its first page is a right-hand one.
- A blank page before the body belongs to the front matter. Blank pages have labels like any other.
- The last page of the front matter faces page 1.
- "Overleaf" only looks forward, from a right-hand page to its back.
- A reference that's split between two pages gives the number, since no wording is true from both.
- A target at the very end of a block is on that block's last line.
- A target or a listing at the same byte as a picture comes before it, so it's on the picture's page.
- A reference is on the pages that have its words. Spaces, tabs and newlines at its ends don't count,
  and a draft prints them as they are.
- A wording with no text goes with what follows it, until it has room. Then it's where that room is.
- Room is reserved when a reference returns to an earlier text, if lines have moved with one of its
  changes. It covers every text that the reference has had, and stays for the rest of that layout.
- `keep_with_next` gives way to `keep_together`. Imagine lines that are kept together filling pages
  from the top of an empty one. Where a `keep_together` block would fit on an empty page, but not in
  what's left of its page, the block before is no longer kept with it, and the filling goes on from
  the top. Each part is then placed by the usual rules. A contents entry is such a block.
- Lines that are still kept together but are taller than a page start a new page, and split where
  it's full.
- A block that asks for a new page gets it, even if the block before is kept with it.
- The space before a block is dropped at the top of a page.
- "\r\n" is a newline even if its bytes are in different pieces. But where the "\n" would come from a
  reference with room, each of its texts must begin with it, so that the choice moves no lines.
- Roman numerals above 3,999 repeat m.
- An unsettled contents entry is reported with its title as its target.
