// Settles a book of some 5,000 pages and 22,000 references, and then the same with one block in ten
// floating, on both sides of the paper and on one. It has no chapters, so one change can move every
// page after it.

import settle { Book, Options }
import ../tests/books { Plan }
import ../tests/proofreader

fn settles_rightly(book: Book, one_sided: Bool = false) -> Bool {
  options = Options { page_height: 40, one_sided }
  outcome = settle.lay_out(book, options, galley => books.measure(galley, 60))

  :settled(layout) = outcome else {
    Log.line("the book didn't settle")
    return false
  }

  mistakes = proofreader.mistakes(layout.pages, one_sided)
  for mistake in mistakes { Log.line("{mistake}") }

  Console.print("{layout.pages.size} pages settled in {layout.passes} passes")
  mistakes.is_empty() and layout.pages.size > 5000
}

fn main() -> u8 {
  book = books.make(1, Plan { paragraphs: 20_000, longest_paragraph: 150, has_chapters: false })
  illustrated = books.with_figures(2, book, 0.1)
  all_are_right = settles_rightly(book)
    and settles_rightly(illustrated)
    and settles_rightly(illustrated, one_sided: true)
  if all_are_right { 0 } else { 1 }
}
