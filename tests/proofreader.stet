// Reads a made-up book as a person would, from the printed lines and page labels alone.

import settle { Page, PlacedLine }

// `page_at` has the page that each byte of `text` is on. Where a block has pictures just before a
// byte, `pictures` has the page of the first of them.
type Reading { text: Text = "", page_at: List<Size> = [], pictures: Map<Size, Size> = Map() }

// Returns a note on each reference or contents entry that's wrong. One that's printed as question
// marks is noted as "withheld".
pub fn mistakes(pages: [Page], one_sided: Bool = false) -> List<Text> {
  // A figure may interrupt a paragraph, so each block is read to its end before the next.
  var lines = List<(Size, PlacedLine)>()
  for index, page in pages { lines.append(page.lines.map(line => (index, line))) }
  lines.sort_by_int(((_, line)) => line.block)

  var reading = Reading {}, block = -1
  for (index, line) in lines {
    if line.block != block { reading.text.add("\n") }
    block = line.block

    if line.text.is_empty() { _ = reading.pictures.get_or_insert(reading.text.size, index) }
    reading.text.add(line.text)
    reading.page_at.grow_to(reading.text.size, index)
  }

  places = reading.places()
  var notes = List<Text>()
  for at, byte in reading.text.bytes {
    (found, expected) = match byte {
      '(' => reading.reference_at(at, places, pages, one_sided)
      '\t' => reading.entry_at(at, places, pages)
      else => continue
    }

    if found.starts_with("?") and found.trim_chars("?").is_empty() {
      notes.push("withheld")
    } else if found != expected {
      notes.push("\"{found}\" should be \"{expected}\"")
    }
  }

  notes
}

// The page of each target, by a name such as "7", and of each heading, by one such as "#7".
fn Reading.places(self) -> Map<Text, Size> {
  var places = Map<Text, Size>()
  for at, byte in @text.bytes {
    if byte == '[' { places[@until(at + 1, ']')] = @place_at(at) }
    if byte == '#' and not @until(at, '\n').has('\t') { places[@until(at, '\n')] = @place_at(at) }
  }

  places
}

// A name that comes straight after a picture is its caption, so it stands for the picture's page.
fn Reading.place_at(self, at: Size) -> Size { @pictures.get(at) else @page_at[at] }

// Returns what a reference says, and what it should say.
fn Reading.reference_at(
  self,
  at: Size,
  places: Map<Text, Size>,
  pages: [Page],
  one_sided: Bool,
) -> (Text, Text) {
  name = @until(at + 1, ' ')
  start = at + name.size + 2
  found = @until(start, ')')
  target = places.get(name) else panic("target {name} was never printed")
  here = @page_at[start]
  is_split = @page_at[start + found.size - 1] != here
  is_left = here % 2 == 1

  (
    found,
    match target - here {
      0 if not is_split => "here"
      1 if not is_split and not one_sided => if is_left { "on the facing page" } else { "overleaf" }
      -1 if not is_split => if is_left or one_sided {
        "on the page before this one"
      } else {
        "on the facing page"
      }
      else => "on page {pages[target].label}"
    },
  )
}

// Returns the number after a contents entry's tab, and what it should be.
fn Reading.entry_at(self, at: Size, places: Map<Text, Size>, pages: [Page]) -> (Text, Text) {
  title = @text[..at].cut_last('\n').1 else panic("every block starts with a newline")
  page = places.get(title) else panic("heading {title} was never printed")
  (@until(at + 1, '\n'), pages[page].label)
}

fn Reading.until(self, start: Size, end: u8) -> Str { @text[start..].cut(end).0 }
