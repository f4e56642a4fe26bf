// The rules about where one block may be split between pages, and the rows that carry them out.

import ./book { Block, Options }
import ./galley { Line }
import ./paging { Row, Run }
import ./setting { Setting }

// Adds a row for each line of a block of text.
pub fn add_rows(
  edit rows: List<Row>,
  block: Block,
  setting: Setting,
  follows_kept_block: Bool,
  options: Options,
) {
  spec first = (old rows).size

  claim rows.size == first + setting.lines.size
  claim every at in 0..first { rows[at] == (old rows)[at] }
  claim every at, line in setting.lines { rows[first + at].height == line.height }
  claim if block.keep_together and setting.lines.sum(line => line.height) <= options.page_height {
    is_whole_block_at(rows, first, setting.lines)
  }

  lines = setting.lines
  whole = whole_block_of(block, lines, options.page_height)
  tail = if whole is none { tail_of(block, setting, options) } else { none }

  rows.push(first_row(block, lines, whole else run_from(tail, 0), follows_kept_block))
  for at in 1..lines.size { rows.push(later_row(block, lines, at, tail, options)) }
}

// A break above a block's first line is between two blocks, so it's up to the one before.
fn first_row(block: Block, lines: [Line], begins: Run?, follows_kept_block: Bool) -> Row {
  Row {
    height: lines[0].height,
    space_before: block.space_before,
    break_before: if follows_kept_block { :avoided } else { :allowed },
    begins,
  }
}

// A break above any other line splits the block.
fn later_row(block: Block, lines: [Line], at: Size, tail: Tail?, options: Options) -> Row {
  fewest = options.fewest_lines_at_break
  strands_lines = min(at, lines.size - at) < fewest
  splits_tail = tail is some(last) and at > last.first

  row = Row { height: lines[at].height, begins: run_from(tail, at) }
  if block.keep_together or strands_lines or splits_tail {
    Row { ..row, break_before: :avoided }
  } else {
    Row { ..row, fewest_beneath_figures: fewest }
  }
}

fn whole_block_of(block: Block, lines: [Line], page_height: Size) -> Run? {
  if not block.keep_together { return none }

  :whole_block(try height_on_a_page(lines, page_height))
}

// A block's last lines, from `first` on, which share a page wherever else the block is split.
pub data Tail { first: Size, height: Size }

// The first of these rules never gives fewer lines than the second, so its tail satisfies both.
pub fn tail_of(block: Block, setting: Setting, options: Options) -> Tail? {
  claim is_tail_of(result, setting.lines, options.page_height)

  tail_for_fewest_lines(block, setting.lines, options)
    else tail_for_empty_room(setting, options.page_height)
}

// A figure or a block that's kept together is split where its page is full, which could leave its
// last line alone. Other blocks are kept from that by the breaks that they avoid.
fn tail_for_fewest_lines(block: Block, lines: [Line], options: Options) -> Tail? {
  if not (block.floats or block.keep_together) { return none }

  last_lines(lines, options.fewest_lines_at_break, options.page_height)
}

// By itself, a last line of empty room could be a page with nothing on it.
fn tail_for_empty_room(setting: Setting, page_height: Size) -> Tail? {
  if setting.ends_in_empty_room() { last_lines(setting.lines, 2, page_height) } else { none }
}

// This many of a block's lines, if it has them and they'd fit on a page. One line isn't a tail. It
// would hold nothing together, and would be chosen in place of the two that empty room needs.
fn last_lines(lines: [Line], count: Size, page_height: Size) -> Tail? {
  if not (2 <= count <= lines.size) { return none }

  first = lines.size - count
  Tail { first, height: try height_on_a_page(lines[first..], page_height) }
}

// The height of the tail, if this line begins it.
pub fn height_from(tail: Tail?, at: Size) -> Size? {
  if tail?.first == at { tail?.height } else { none }
}

fn run_from(tail: Tail?, at: Size) -> Run? { :tail(try height_from(tail, at)) }

// The height of these lines, if they'd fit on an empty page.
fn height_on_a_page(lines: [Line], page_height: Size) -> Size? {
  height = lines.sum(line => i128(line.height))
  if height <= page_height { Size(height) } else { none }
}

// The rows from `first` on are these lines, marked as a whole block.
pub spec fn is_whole_block_at(rows: [Row], first: Int, lines: [Line]) -> Bool {
  0 <= first < first + lines.size <= rows.size
    and rows[first].height == lines[0].height
    and rows[first].begins is some(:whole_block(height))
    and height == lines.sum(line => line.height)
    and every at in 1..lines.size {
      rows[first + at] == Row { height: lines[at].height, break_before: :avoided }
    }
}

pub spec fn is_tail_of(tail: Tail?, lines: [Line], page_height: Int) -> Bool {
  if tail is some(last) {
    last.first < lines.size
      and last.height == lines[last.first..].sum(line => line.height)
      and last.height <= page_height
  }
}
