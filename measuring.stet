// Decides which texts of a block the user's function measures, and makes a setting of its answers.

import ./book { Problem }
import ./choice { Choice }
import ./galley { Galley, Line }
import ./manuscript { Link, Passage }
import ./setting { Setting, is_setting_of }
import ./trial

// Sets a block before there are any pages. If it's too tall with the guesses for its references,
// they're replaced by their shortest wordings.
pub fn set_with_guesses<E>(
  passage: Passage,
  links: [Link],
  edit choices: [Choice],
  page_height: Size,
  measure: fn(Galley) -> List<Line> fails E,
) -> Setting fails Problem | E {
  claim if succeeds { is_setting_of(result, passage) and result.fits(page_height) }

  (first, end) = (passage.first_link, passage.end_link)
  var guessed = measure_with(passage, choices[first..end], measure).into_setting()
  if first < end and not guessed.fits(page_height) {
    for index in first..end { choices[index] = Choice(links[index].reference.shortest()) }
    guessed = measure_with(passage, choices[first..end], measure).into_setting()
  }

  guessed.check_height(page_height)
  guessed
}

// Sets a block whose references have changed since its `previous` setting.
pub fn set_after_change<E>(
  passage: Passage,
  choices: [Choice],
  previous: Setting,
  page_height: Size,
  measure: fn(Galley) -> List<Line> fails E,
) -> Setting fails Problem | E {
  claim if succeeds { is_setting_of(result, passage) and result.fits(page_height) }

  own = choices[passage.first_link..passage.end_link]
  if own.any(choice => choice.has_room) {
    return set_with_room(passage, own, previous, page_height, measure)
  }

  printed = measure_with(passage, own, measure).into_setting()
  printed.check_height(page_height)
  printed
}

// Room only stops a cycle if its line is just as tall whichever of its texts is printed. So each
// line takes the greatest height that it has with any of them.
fn set_with_room<E>(
  passage: Passage,
  own: [Choice],
  previous: Setting,
  page_height: Size,
  measure: fn(Galley) -> List<Line> fails E,
) -> Setting fails Problem | E {
  claim if succeeds { is_setting_of(result, passage) and result.fits(page_height) }

  // Lines end at bytes, so they can't show which of them has a room with no text in it. They're the
  // same whatever the rooms hold, so the block is first set with some text in each.
  with_text = own.map(choice => choice.filled())
  filled = measure_with(passage, with_text, measure).into_setting()

  // The rooms' other texts come next. Only their heights are used, so their lines aren't checked.
  trials = trial.trials_for(filled, setting.compose(passage, own))
  others = trials.map(each => measure_with(passage, with_text, measure, each.texts).lines)

  // The last call for a block has to be for the text that's printed.
  var printed = measure_with(passage, own, measure).into_setting()
  printed.check_height(page_height)
  printed.place_like(filled)

  printed.stretch_to(filled.lines, page_height)
  for lines in others { printed.stretch_to(lines, page_height) }

  // Two rooms can make their line taller together than either does alone. That's only found when
  // they're printed so, and the cycle would go on if the line shrank again.
  if printed.galley.differs_only_in_rooms(previous.galley) {
    printed.stretch_to(previous.lines, page_height)
  }

  printed
}

// A block's text, and the lines that the user's function gave for it, which may be wrong.
data Measurement { galley: Galley, lines: List<Line> }

// Every call of the user's function is made here. `instead` is as for `setting.compose`.
fn measure_with<E>(
  passage: Passage,
  own: [Choice],
  measure: fn(Galley) -> List<Line> fails E,
  instead: Map<Size, Text> = Map(),
) -> Measurement fails E {
  composed = setting.compose(passage, own, instead)
  lines = measure(composed)
  Measurement { galley: composed, lines }
}

fn Measurement.into_setting(take self) -> Setting fails Problem {
  proved require galley.is_made_of_spans(@galley)

  Setting(@galley, @lines)
}
