import random { Rng }
import ./galley { Span }

// Each part is a span's text, and the texts that it has room for.
fn galley_of(parts: [(Str, List<Text>)]) -> Galley {
  var text = "", spans = List<Span>()
  for (part, room_for) in parts {
    spans.push(Span { start: text.size, end: text.size + part.size, room_for })
    text.add(part)
  }

  Galley { source: :body(0), style: "", text, spans }
}

fn wrapped(set: Galley) -> List<Text> {
  lines = wrap(set, 10, 1, text => text.char_count())
  List.filled_by(lines.size, at => copy set.text[galley.start_of_line(lines, at)..lines[at].end])
}

fn wrapped_text(text: Str) -> Text { wrapped(galley_of([(text, [])])).join("|") }

test wrapped_text {
  ""                     => ""
  "one two go"           => "one two go"
  "one two ten"          => "one two |ten"
  "één twéé é  ten"      => "één twéé é  |ten"
  "a unpronounceable b"  => "a |unpronounceable |b"
  "one\n\n  two \nten\n" => "one\n|\n|  two \n|ten\n"
}

test "an indent that doesn't fit with its first word keeps a line to itself" {
  expect wrapped_text("  eighteen") == "  eighteen"
  expect wrapped_text("   eighteen") == "   |eighteen"
}

test "a word can run across spans" {
  expect wrapped(galley_of([("see page ", []), ("9", []), (".", [])])) == ["see page ", "9."]
}

test "a reference with room reserved is one word, as wide as its widest text" {
  room: List<Text> = ["p. 9", "opposite"]
  expect wrapped(galley_of([("see ", []), ("p. 9", [])])) == ["see p. 9"]
  expect wrapped(galley_of([("see ", []), ("p. 9", room)])) == ["see ", "p. 9"]
}

test "a newline among the words that differ ends no line" {
  room: List<Text> = [each("a\nb", "a\r\nb"), "c"]
  expect wrapped(galley_of([("look up ", []), (room[0], room)])) == ["look up ", room[0]]
}

test "any text is divided into lines" (first: Text, second: Text, is_reserved: Bool) {
  set = galley_of([(first, []), (second, if is_reserved { [second] } else { [] }), (first, [])])
  expect galley.divides(wrap(set, 10, 1, text => text.size), set.text)
}

test "a reference's text makes no difference once it has room" (
  before: Text,
  after: Text,
  one: Text,
  other: Text,
) {
  shapes = [one, other].map(text => {
    set = galley_of([("{before} ", []), (text, [one, other]), (" {after}", [])])
    lines = wrap(set, 10, 1, part => part.size)
    (lines.size, galley.extent_of(set.spans[1], lines))
  })

  expect shapes[0] == shapes[1]
}

type Gap = space | spaces | tab | newline

table text_of(gap: Gap) -> Str {
  :space   => " "
  :spaces  => "  "
  :tab     => "\t"
  :newline => "\n"
}

type Variant = Int where 0 <= it < variants.size

const variants: List<Text> = ["9", "10", "p. 9", "p. 10", "é 9", "on p. 9", "opposite"]

// A reference whose two texts have any number of words in common, on each side of those that
// differ. It ends with a gap of its own, so references can follow one another as in an index.
data Phrase { before: List<Gap>, one: Variant, other: Variant, after: List<Gap>, ending: Gap }

fn Phrase.saying(self, variant: Variant) -> Text {
  before = @before.map(gap => "voilà{text_of(gap)}").join("")
  after = @after.map(gap => "{text_of(gap)}là").join("")
  "{before}{variants[variant]}{after}{text_of(@ending)}"
}

fn with_room(phrases: [Phrase], pick: fn(Phrase) -> Variant) -> Galley {
  texts = phrases.map(phrase => phrase.saying(pick(phrase)))
  galley_of(List.filled_by(phrases.size, at => {
    phrase = phrases[at]
    (texts[at][..], [phrase.saying(phrase.one), phrase.saying(phrase.other)])
  }))
}

test "room makes no line too wide, and hides no newline" (phrases: List<Phrase>) {
  for line in wrapped(with_room(phrases, phrase => phrase.one)) {
    expect line.trim_end().char_count() <= 10
    expect not line.trim_suffix("\n").has('\n')
  }
}

test "phrases with room are on the same lines whichever text they have" (phrases: List<Phrase>) {
  galleys = [with_room(phrases, phrase => phrase.one), with_room(phrases, phrase => phrase.other)]
  shapes = galleys.map(set => {
    lines = wrap(set, 10, 1, text => text.char_count())
    (lines.size, set.spans.map(span => galley.extent_of(span, lines)))
  })

  expect shapes[0] == shapes[1]
}

test "a Windows line ending takes no width" {
  expect wrapped_text("aaaaa bbbb \r\ncc") == "aaaaa bbbb \r\n|cc"
  expect wrapped_text("aaaaa bbbb\r\ncc") == "aaaaa bbbb\r\n|cc"
  expect wrapped_text("a\r\n\r\nb") == "a\r\n|\r\n|b"
}

test "a Windows line ending takes no width in a reference that has room" {
  room: List<Text> = ["p. 9\r\n", "p. 10\r\n"]
  expect wrapped(galley_of([("look ", []), (room[0], room), ("cc", [])])) == ["look p. 9\r\n", "cc"]
}

test "a carriage return by itself is part of a word" {
  expect wrapped_text("aaaaa bbbb\rcc") == "aaaaa |bbbb\rcc"
  expect wrapped_text("aaaaa bbbb\r") == "aaaaa |bbbb\r"
  expect wrapped_text("aaaaa bbbb\r\r\ncc") == "aaaaa |bbbb\r\r\n|cc"
}

const scraps: List<Text> = ["a", "bbb", "cccc", "d\rd", " ", " ", "\t", "\n", "\n"]

fn unix_text(edit rng: Rng, most_scraps: Size) -> Text {
  List.filled_by(rng.between(0, most_scraps), _ => scraps[rng.below(scraps.size)]).join("")
}

// Most of the text's lines end in "\r\n", and the rest as they did.
fn windows_text(edit rng: Rng, unix: Str) -> Text {
  unix.char_list().map(c => if c == '\n' and rng.chance(0.8) { "\r\n" } else { "{c}" }).join("")
}

fn wrapped_as_unix(set: Galley) -> List<Text> {
  wrapped(set).map(line => line.replace("\r\n", "\n"))
}

test "text breaks at the same words with either line ending, wherever it's cut into pieces" {
  var rng = random.new(each(0..300))
  unix = unix_text(edit rng, 30)
  windows = windows_text(edit rng, unix)
  expected = wrapped(galley_of([(unix, [])]))
  for cut in 0..=windows.size {
    pieces = galley_of([(windows[..cut], []), ("", []), (windows[cut..], [])])
    expect wrapped_as_unix(pieces) == expected
  }
}

test "a reference with room breaks at the same words with either line ending" {
  var rng = random.new(each(0..1000))
  (before, after) = (unix_text(edit rng, 6), unix_text(edit rng, 6))
  (head, tail) = (unix_text(edit rng, 3), unix_text(edit rng, 3))
  unix = List.filled_by(2, _ => head + unix_text(edit rng, 3) + tail)
  windows = unix.map(text => windows_text(edit rng, text))

  expect wrapped_as_unix(galley_of([(before, []), (windows[0], windows), (after, [])]))
    == wrapped(galley_of([(before, []), (unix[0], unix), (after, [])]))
}

test "a line ending may be divided between a reference with room and the text beside it" {
  ends: List<Text> = ["9\r", "10\r"]
  starts: List<Text> = ["\n9", "\n10"]
  expect wrapped(galley_of([("aaaaaaa ", []), (ends[0], ends), ("\ncc", [])]))
    == ["aaaaaaa 9\r\n", "cc"]
  expect wrapped(galley_of([("aaaaa bbbb\r", []), (starts[0], starts)])) == ["aaaaa bbbb\r\n", "9"]
}

// If it did, the room wouldn't break a cycle.
test "a reference's text makes no difference, even if it may complete a line ending" {
  before = "a ".repeat(each(3..=5)) + each("b\r", "bb\r", "bb")
  room: List<Text> = [each("", "\n", "9", "\n9", "9\r", "\r\n9"), each("9", "\n8", "8\r")]
  after = each("\nc", " c")
  shapes = room.map(text => {
    set = galley_of([(before, []), (text, room), (after, [])])
    lines = wrap(set, 10, 1, part => part.size)
    (lines.size, [0, 2].map(piece => galley.extent_of(set.words_in(set.spans[piece]), lines)))
  })

  expect shapes[0] == shapes[1]
}
