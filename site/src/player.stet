// What's playing, and which beat it has reached.
import ./game
import ./grid { Line }
import ./piece { Bar, Note }
import ./preferences
import ./rhythm { Beat, loop_beats }
import ./speaker { Speaker }
import ./track { Track, notes_at }

const piece_beat_length = 190ms

pub var playing: Track? = none
pub var has_no_sound = false

// How many beats of the track came before the one that's being heard.
pub var step: Size? = none

data SentBeat { position: Size, start: MonotonicTime }

// The beats that the speaker has been given, and that the playhead has yet to reach.
var to_come = List<SentBeat>()

pub live line: Line? = if @playing is some(:clue(heard) | :guess(heard) | :others(heard)) {
  heard
} else {
  none
}

pub live bar: Bar? = if @playing == :piece and @step is some(at) {
  Bar.of(at / loop_beats)
} else {
  none
}

pub live struck: List<Note> = if @playing == :piece and @step is some(at) {
  notes_at(game.guess, at) else []
} else {
  []
}

pub fn beat_of(track: Track) -> Beat? {
  if @playing != track { return none }
  (try @step) % loop_beats
}

pub fn toggle(track: Track) {
  if @playing == track { stop() } else { play(track) }
}

pub fn stop() {
  claim if old @playing is not none { Speaker.hush called }

  if @playing is none { return }
  play.stop()
  @playing = none
  drop_beats_to_come()
}

fn drop_beats_to_come() {
  Speaker.hush()
  @to_come.clear()
  @step = none
}

pub action play(track: Track) {
  restart if running

  // The speaker is given just what the track chose for this beat.
  claim before Speaker.play(given, _) {
    last Track.sounds_at(track, _, _, _, _) returned some(chosen) and chosen == given
  }

  // The beats are taken in order from the first, with none skipped or repeated.
  claim before Track.sounds_at(_, position, _, _, _) { position == Track.sounds_at.calls.size }

  // If there's a speaker, each beat is sent to it once before the next is chosen.
  claim before Track.sounds_at(_, position, _, _, _) {
    if last Speaker.wake returned :ready { Speaker.play.calls.size == position }
  }

  // Nothing is left over from the track before.
  claim before Speaker.play(_, _) { Speaker.hush called }

  @playing = track
  drop_beats_to_come()
  has_sound = await Speaker.wake() is :ready
  @has_no_sound = not has_sound
  if has_sound { Speaker.prepare(track.repertoire(game.guess)) }

  var next: Size = 0
  var due_in = speaker.start_delay
  while track.sounds_at(next, game.puzzle, game.guess, preferences.has_metronome) is some(sounds) {
    invariant if has_sound { Speaker.play.calls.size == next }

    length = if track == :piece { piece_beat_length } else { preferences.tempo.beat_length }

    // The speaker keeps the time, so after a stall the beats carry on from wherever it has got to.
    if has_sound { due_in = Speaker.play(sounds, length.ms()) }
    @to_come.push(SentBeat { position: next, start: Clock.monotonic() + due_in })
    next += 1
    due_in += length

    // A beat that's within the lead goes at once, since any wait would let in a hold-up.
    if due_in > speaker.lead {
      await sleep(due_in - speaker.lead)
      due_in = speaker.lead
    }
  }

  await sleep(due_in)
  @playing = none
}

task move_playhead {
  run while @to_come.first() is some(first)

  await sleep(first.start - Clock.monotonic())

  // After a hold-up, more than one beat may have started.
  now = Clock.monotonic()
  reached = @to_come.last_where(beat => beat.start <= now) else first
  @step = reached.position
  @to_come.retain(beat => beat.position > reached.position)
}

task stop_when_unsolved {
  run while @playing == :piece and not game.is_solved

  stop()
}

// This follows what's on screen and not the controls, since another tab may turn the switch or
// solve the attic.
task stop_when_its_strip_has_gone {
  run while match @playing {
    some(:guess(heard)) => not has_strips(heard) or preferences.takes_out_leaks
    some(:others(heard)) => not has_strips(heard) or not preferences.takes_out_leaks
    else => false
  }

  stop()
}

fn has_strips(heard: Line) -> Bool { not game.is_solved and game.selected_lines.has(heard) }

task stop_on_leaving {
  restart on game.level

  stop()
  loop {
    await Window.wait_for(["visibilitychange"])
    if not Window.is_visible() { stop() }
  }
}
