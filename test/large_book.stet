// Settles a book of some 5,000 pages and 22,000 references. It has no chapters, so one change can
// move every page after it.

import settle { Options }
import ../tests/books { Plan }
import ../tests/proofreader

fn main() -> u8 {
  book = books.make(1, Plan { paragraphs: 20_000, longest_paragraph: 150, has_chapters: false })
  outcome = settle.lay_out(book, Options { page_height: 40 }, galley => books.measure(galley, 60))

  :settled(layout) = outcome else {
    Log.line("the book didn't settle")
    return 1
  }

  mistakes = proofreader.mistakes(layout.pages)
  for mistake in mistakes { Log.line("{mistake}") }

  Console.print("{layout.pages.size} pages settled in {layout.passes} passes")
  if mistakes.is_empty() and layout.pages.size > 5000 { 0 } else { 1 }
}
