# Notes

## Open questions
- Does "“facing page” is used only when true" cover a result that didn't settle? It's taken to, so
  such a result shows question marks in place of each reference that's still changing.
- Is a reference settled if it's true, but a wording that the author prefers is true as well? It's
  taken not to be, so "on page 5" never stands where "on the facing page" was offered and is true.

## Rules that must always hold
1. In a settled book, every reference and contents entry names the page that its target is on.
2. Wording such as "on the facing page" is never printed where it's false.
3. Layout stops within the pass limit, and lists every reference that hasn't settled.
4. A reference that keeps moving its own target gets room for each of its wordings, and settles.
5. Every line is printed once, in order, and none overlaps another or runs off its page.
6. A block is measured again only if one of its references has changed.
7. Front matter is numbered i, ii, iii, and the body starts from 1 on a right-hand page.
