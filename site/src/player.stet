// What's playing, and which beat it has reached.
import ./game
import ./grid { Line }
import ./piece { Bar, Note }
import ./preferences
import ./rhythm { Beat, loop_beats }
import ./sound { Sound, clue_sounds }
import ./speaker { Speaker }

const piece_beat_length = 190ms

pub type Track = clue(Line) | guess(Line) | piece

pub var playing: Track? = none
pub var has_no_sound = false

// How many beats of the track came before the one that's being heard.
pub var step: Size? = none

pub live line: Line? = if @playing is some(:clue(heard) | :guess(heard)) { heard } else { none }

pub live bar: Bar? = if @playing == :piece and @step is some(at) {
  Bar.of(at / loop_beats)
} else {
  none
}

pub live struck: List<Note> = if @playing == :piece and @step is some(at) {
  notes_at(at) else []
} else {
  []
}

pub fn beat_of(track: Track) -> Beat? {
  if @playing != track { return none }
  (try @step) % loop_beats
}

pub fn toggle(track: Track) {
  if @playing == track { stop() } else { play(track) }
}

pub fn stop() {
  play.stop()
  @playing = none
  @step = none
}

pub action play(track: Track) {
  restart if running

  @playing = track
  @step = none
  @has_no_sound = await Speaker.wake() is not :ready

  var due = Clock.monotonic(), next: Size = 0
  while sounds_at(track, next) is some(sounds) {
    length = if track == :piece { piece_beat_length } else { preferences.tempo.beat_length }
    if not @has_no_sound { Speaker.play(sounds, length.ms()) }
    await sleep(speaker.lead)
    @step = next
    next += 1

    // After a stall, it carries on from here and doesn't rush through the beats that it missed.
    now = Clock.monotonic()
    due = max(due + length, now)
    await sleep(due - now)
  }

  @playing = none
}

// A pan loops for ever, but there's nothing after the piece's last bar.
fn sounds_at(track: Track, position: Size) -> List<Sound>? {
  beat = position % loop_beats
  match track {
    :clue(heard) => clue_sounds(game.clue(heard)[beat], beat, preferences.has_metronome)
    :guess(heard) => clue_sounds(game.guess.strip(heard)[beat], beat, preferences.has_metronome)
    :piece => (try notes_at(position)).map(note => Sound.tuned(note.pitch))
  }
}

fn notes_at(position: Size) -> List<Note>? {
  piece.notes(game.guess, try Bar.of(position / loop_beats), position % loop_beats)
}

task stop_when_unsolved {
  run while @playing == :piece and not game.is_solved

  stop()
}

task stop_on_leaving {
  restart on game.level

  stop()
  loop {
    await Window.wait_for(["visibilitychange"])
    if not Window.is_visible() { stop() }
  }
}
