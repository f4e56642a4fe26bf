// Other ways to fill a block's rooms, which are measured to find how tall its lines could be.

import ./galley { Galley }
import ./setting { Setting }

// `texts` has a text for some of a block's pieces. They're on different lines, down to `last_line`.
pub type Trial { pub readonly texts: Map<Size, Text> = Map(), last_line: Int = -1 }

// Tries each text of each room, apart from those in `filled` and `printed`. Rooms on different
// lines share a trial, or else a long index would be measured once for each of its numbers.
pub fn trials_for(filled: Setting, printed: Galley) -> List<Trial> {
  var trials = List<Trial>()
  for piece, span in printed.spans {
    for text in span.room_for {
      if text == filled.galley.text_of(piece) or text == printed.text_of(piece) { continue }

      extent = filled.extents[piece]
      at = trials.find_where(trial => trial.last_line < extent.first) else trials.size
      if at == trials.size { trials.push(Trial {}) }
      trials[at].texts[piece] = text
      trials[at].last_line = extent.last
    }
  }

  trials
}
