// Lays out a small book in a fixed-width font, and prints it a spread at a time.

import settle {
  Block, Book, Galley, Layout, Line, Listing, Options, Page, Piece, Reference, Wording,
}

const columns = 30
const page_height = 9

const chart = """
  ~~~~~~~~~~~~~~~~~~~~~~~~~~~~
  ~~~~ /\\ ~~~~~~~~~~ Bar ~~~~~
  ~~~ /  \\___ ~~~~~~~~~~~~~~~~
  ~~ | Quay  | ~~~~ x Wreck ~~
  """

const tide_table = """
  +--------+--------+--------+
  | Tide   | High   | Low    |
  | Spring | 5.2 m  | 0.4 m  |
  | Neap   | 4.1 m  | 1.5 m  |
  +--------+--------+--------+
  """

fn pilot_guide() -> Book {
  Book {
    front: [
      Block { pieces: [:text("CONTENTS")], contents_depth: 1 },
      heading("Preface"),
      paragraph([
        :target("warning"),
        :text("Never cross the bar on the ebb. If you must, first study the chart "),
        see("chart"),
        :text("."),
      ]),
    ],
    body: [
      heading("The Approach"),
      paragraph([
        :text("Keep the church in line with the white beacon, and heed the warning "),
        see("warning"),
        :text(". The tides are given "),
        see("tides"),
        :text("."),
      ]),
      heading("The Harbor"),
      paragraph([
        :text("Visitors lie at the north end of the quay, where the mud is soft "),
        :text("and a boat can dry out upright."),
      ]),

      // "On the facing page" takes a third line, which pushes the chart overleaf. "Overleaf"
      // doesn't, which brings it back.
      paragraph([
        :text("Stay clear of the wreck, which is on the chart "),
        see("chart"),
        :text("."),
      ]),
      paragraph([:text("Fresh water is sold at the inn, and so is bread.")]),
      Block { ..paragraph([:target("chart"), :text(chart)]), keep_together: true },
      heading("Tides"),
      paragraph([
        :target("tides"),
        :text("High water is an hour after Dover. Its height is in the table "),
        see("table"),
        :text("."),
      ]),

      // There's no room left for the table, so it floats to the next page and the text goes on.
      Block { ..paragraph([:target("table"), :text(tide_table)]), floats: true },
      paragraph([
        :text("The flood sets north across the bar, and runs hardest in its third hour. "),
        :text("A westerly gale can hold the water up, and a high glass can keep it down."),
      ]),
    ],
  }
}

fn heading(title: Str) -> Block {
  Block {
    pieces: [:listing(Listing { title }), :text(title.upper_ascii())],
    start: :new_page,
    keep_with_next: true,
  }
}

fn paragraph(take pieces: List<Piece>) -> Block { Block { pieces, space_before: 1 } }

fn see(target: Str) -> Piece {
  :reference(Reference {
    target,
    before: "on page ",
    alternatives: [
      Wording { when: :same_page, text: "on this page" },
      Wording { when: :facing_page, text: "on the facing page" },
      Wording { when: :overleaf, text: "overleaf" },
    ],
  })
}

fn measure(galley: Galley) -> List<Line> {
  settle.wrap(galley, columns, 1, text => text.char_count())
}

// A contents entry has a tab between its title and its number, which is printed as a row of dots.
fn with_leader(line: Str) -> Text {
  (title, after_tab) = line.cut('\t')
  number = after_tab else return line.trim_end()
  "{title.pad_end(columns - number.size, '.')}{number}"
}

// The rows of a page, with its number at the foot. A missing page is blank.
fn rows_of(layout: Layout, index: Int) -> List<Text> {
  var rows = List<Text>.filled(page_height + 2, "")
  page = layout.pages.get(index) else return rows
  for line in page.lines { rows[line.top] = with_leader(line.text) }

  rows[page_height + 1] = if page.side is :left {
    page.label
  } else {
    page.label.pad_start(columns)
  }

  rows
}

fn print_spreads(layout: Layout) {
  rule = "+{"-".repeat(columns + 2)}".repeat(2) + "+"
  Console.print(rule)
  for right in 0..=layout.pages.size by 2 {
    right_rows = rows_of(layout, right)
    for at, left_row in rows_of(layout, right - 1) {
      Console.print("| {left_row.pad_end(columns)} | {right_rows[at].pad_end(columns)} |")
    }

    Console.print(rule)
  }
}

fn main() -> u8 {
  match settle.lay_out(pilot_guide(), Options { page_height }, measure) {
    :settled(layout) => {
      print_spreads(layout)
      Console.print("Settled in {layout.passes} passes.")
      for block in layout.blocks {
        for span in block.spans.filter(span => not span.room_for.is_empty()) {
          Console.print("In {block.source}, room was kept for: {span.room_for.join(", ")}.")
        }
      }

      0
    }
    :unsettled(_, references) => {
      for each in references {
        Log.line("{each.source} can't settle on a page for {each.target}")
      }

      1
    }
  }
}
