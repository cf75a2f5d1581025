// Everything that the page can play, and the sounds of each of its beats.
import ./attic { Attic }
import ./grid { Line }
import ./piece { Bar, Note }
import ./puzzle { Puzzle }
import ./rhythm { loop_beats }
import ./sound { Sound, clue_sounds }

pub type Track = clue(Line) | yours(Line) | others(Line) | piece

// `position` is how many beats came before this one. A pan loops for ever, but there's nothing
// after the piece's last bar.
pub fn Track.sounds_at(
  self,
  position: Size,
  puzzle: Puzzle,
  guess: Attic,
  has_metronome: Bool,
) -> List<Sound>? {
  spec bar = position / 12
  spec beat_in_bar = position % 12

  // A pan plays the answer's strip, and "yours" the guess's, round and round from beat 1.
  claim if self is :clue(line) {
    result == clue_sounds(puzzle.answer.strip(line)[beat_in_bar], beat_in_bar, has_metronome)
  }

  claim if self is :yours(line) {
    result == clue_sounds(guess.strip(line)[beat_in_bar], beat_in_bar, has_metronome)
  }

  // "Others" plays the strip that's left when the guess is taken out of the answer. Flags
  // make no sound.
  claim if self is :others(line) {
    remaining = puzzle.answer.others(guess, line)
    result == clue_sounds(remaining[beat_in_bar].pulse, beat_in_bar, has_metronome)
  }

  // The piece lasts eight bars, and strikes a tuned pan for each of the answer's notes.
  claim if self == :piece { (result is none) == (bar >= 8) }
  claim if self == :piece and bar < 8 and puzzle.is_solved_by(guess) {
    result == piece.notes(puzzle.answer, bar, beat_in_bar).map(note => Sound.tuned(note.pitch))
  }

  beat = position % loop_beats
  match self {
    :clue(line) => clue_sounds(puzzle.answer.strip(line)[beat], beat, has_metronome)
    :yours(line) => clue_sounds(guess.strip(line)[beat], beat, has_metronome)
    :others(line) => clue_sounds(puzzle.answer.others(guess, line)[beat].pulse, beat, has_metronome)
    :piece => tuned_sounds(guess, position)
  }
}

fn tuned_sounds(attic: Attic, position: Size) -> List<Sound>? {
  (try notes_at(attic, position)).map(note => Sound.tuned(note.pitch))
}

pub fn notes_at(attic: Attic, position: Size) -> List<Note>? {
  piece.notes(attic, try Bar.of(position / loop_beats), position % loop_beats)
}

// All the sounds that a track may need, some of them more than once.
pub fn Track.repertoire(self, guess: Attic) -> List<Sound> {
  if self != :piece { return [:plink, :splash, :knock, :tick] }
  positions: List<Size> = List.filled_by(piece.bar_count * loop_beats, position => position)
  positions.flat_map(position => tuned_sounds(guess, position) else [])
}

pub proof fn the_repertoire_has_every_sound(
  track: Track,
  position: Size,
  puzzle: Puzzle,
  guess: Attic,
  has_metronome: Bool,
  sound: Sound,
) {
  claim if track.sounds_at(position, puzzle, guess, has_metronome) is some(sounds)
      and sounds.has(sound) {
    track.repertoire(guess).has(sound)
  }
}

// Someone who compares a pan with "yours" by ear hears a difference just where there is one.
pub proof fn yours_differs_only_where_it_is_wrong(
  puzzle: Puzzle,
  guess: Attic,
  line: Line,
  position: Size,
  has_metronome: Bool,
) {
  spec pan = Track.clue(line).sounds_at(position, puzzle, guess, has_metronome)
  spec yours = Track.yours(line).sounds_at(position, puzzle, guess, has_metronome)
  spec beat = position % 12
  claim (yours == pan) == (guess.pulse(line, beat) == puzzle.answer.pulse(line, beat))
}

// Nothing that's played of a line tells more than its pan's strip and the player's marks do.
pub proof fn a_line_sounds_of_only_its_strip_and_the_marks(
  track: Track,
  line: Line,
  a: Puzzle,
  b: Puzzle,
  guess: Attic,
  position: Size,
  has_metronome: Bool,
) {
  require track is :clue(played) | :yours(played) | :others(played) and played == line
  require a.answer.strip(line) == b.answer.strip(line)
  claim track.sounds_at(position, a, guess, has_metronome)
    == track.sounds_at(position, b, guess, has_metronome)
}
