// A reference's text from pass to pass, and when to reserve room for it.
//
// Room is reserved once a reference goes back to a text that it has had before, and is never given
// up. From then on only a wider or a taller text can move any lines, so this reference can't keep
// a cycle going.

// `tried` has each text that a pass has chosen, so it leaves out the first guess.
pub type Choice {
  pub readonly text: Text,
  tried: List<Text> = [],
  has_moved_lines: Bool = false,
  pub readonly has_room: Bool = false,
}

pub fn Choice.new(take guess: Text) -> Choice { Choice { text: guess } }

// The texts to reserve room for, if any.
pub fn Choice.room_for(self) -> List<Text> {
  if @has_room { @tried } else { [] }
}

// The same choice, with some text in its room if that's empty.
pub fn Choice.filled(self) -> Choice {
  if not (@has_room and @text.is_empty()) { return self }

  text = @tried.first_where(text => not text.is_empty()) else panic("room is for two texts or more")
  Choice { ..self, text }
}

pub fn Choice.change_to(edit self, text: Str) {
  require text != @text

  claim @text == text
  claim @room_for().is_empty() or @room_for().has(text)
  claim every earlier in (old self).room_for() { @room_for().has(earlier) }

  // One cycle can swing hundreds of later references between two pages. Those that move no lines
  // aren't its cause, and would only be made unbreakable for nothing.
  if @has_moved_lines and @tried.has(text) { @has_room = true }
  @tried.push_unique(text)
  @text = text
}

// Records that the block's lines moved with the latest change. Replacing the guess doesn't count.
pub fn Choice.note_moved_lines(edit self) {
  if @tried.size > 1 { @has_moved_lines = true }
}
