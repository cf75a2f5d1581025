// Twelve chosen attics, which teach the game one idea at a time.
import ./attic { Attic }
import ./puzzle { Puzzle }

pub data Stop { title: Text, lesson: Text, answer: Attic }

pub const stops: List<Stop> = [
  stop(
    "First Drop",
    "- 4@1 / - -",
    "One of these ceiling tiles is leaking. Click each pan to hear its row or column. Pick the tile where the two noisy ones cross, and choose the rhythm that you heard.",
  ),
  stop(
    "Off the Beat",
    "- 3@2 / 6@4 -",
    "Not every leak starts on beat 1. A low knock marks the top of the loop, so count on from there.",
  ),
  stop(
    "Sharing a Pan",
    "4@3 2@2 / - 6@5",
    "Two leaks in one pan make a lopsided rhythm. Start with a pan that has only one, and see what's left over.",
  ),
  stop(
    "Splash",
    "3@1 4@1 / - 6@3",
    "Drips that land together make a splash. Two, three or four, a crowded beat always sounds the same.",
  ),
  stop(
    "The Box Room",
    "- 6@3 3@1 / 4@2 - 2@1",
    "Silence is your best clue. No tile drips on a beat where its row or its column is silent.",
  ),
  stop(
    "Impostors",
    "4@1 4@3 - / - 6@2 6@5 / 3@3 - -",
    "Two slow leaks that take turns can pass for one quick one. The crossing pans give them away.",
  ),
  stop(
    "The Apple Loft",
    "4@4 - 4@1 / - 3@1 4@3 / 3@2 6@2 -",
    "A single drip has just one source. Once you've found it, the rest of that line is silent on that beat.",
  ),
  stop(
    "The Sieve",
    "3@3 3@2 4@3 / 3@3 4@1 3@2 / 4@4 4@4 2@1",
    "Not one tile is dry. Rule out the rhythms that the silences forbid, and see what remains.",
  ),
  stop(
    "The Long Gallery",
    "6@6 - 6@1 - / 4@3 4@4 6@2 2@1 / 6@6 - - -",
    "Leave the busiest pan for last. The quiet ones will take it apart for you.",
  ),
  stop(
    "The Dovecote",
    "6@6 2@1 6@6 3@2 / 4@2 3@1 - 3@2 / 4@3 - - 6@6",
    "A crowded beat needs two drips. If only two tiles could make them, both do.",
  ),
  stop(
    "The Bell Tower",
    "- 2@2 6@1 - / 4@3 4@1 4@2 2@2 / - 6@5 2@1 - / - - 4@1 -",
    "Even half an answer helps. If all of a tile's options drip on some beat, you can count on that drip.",
  ),
  stop(
    "Cloudburst",
    "4@3 4@4 - 3@1 / 3@1 6@1 - 3@3 / 2@2 2@1 3@3 6@2 / - 2@1 - -",
    "Every pan in the house is out. Take it one beat at a time: you never need to guess.",
  ),
]

fn stop(title: Str, code: Str, lesson: Str) -> Stop {
  answer = Attic.parse(code) else panic("an attic of the tour is miswritten")
  Stop { title, lesson, answer }
}

pub fn Stop.puzzle(self) -> Puzzle {
  Puzzle.from_answer(@answer) else panic("an attic of the tour can't be worked out")
}
