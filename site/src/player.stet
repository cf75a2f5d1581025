// What's playing, and the sending of its beats to the speaker.
import ./game
import ./grid { Line }
import ./level { Level }
import ./piece { Bar, Note }
import ./playhead
import ./preferences
import ./rhythm { Beat, loop_beats }
import ./selection
import ./sound { Sound }
import ./speaker { Speaker }
import ./track { Track, notes_at }

const piece_beat_length = 190ms

pub var playing: Track? = none
pub var has_no_sound = false

// The attic whose track is playing.
var played_in: Level? = none

pub live line: Line? = if @playing is some(:clue(heard) | :yours(heard) | :others(heard)) {
  heard
} else {
  none
}

pub live bar: Bar? = if @playing == :piece and playhead.position is some(position) {
  Bar.of(position / loop_beats)
} else {
  none
}

pub live struck: List<Note> = if @playing == :piece and playhead.position is some(position) {
  notes_at(game.guess, position) else []
} else {
  []
}

pub fn beat_of(track: Track) -> Beat? {
  if @playing != track { return none }
  (try playhead.position) % loop_beats
}

pub fn toggle(track: Track) {
  if @playing == track { stop() } else { play(track) }
}

pub fn stop() {
  claim if old @playing is not none { Speaker.hush called }

  if @playing is none { return }
  play.stop()
  @playing = none
  drop_beats_to_come()
}

fn drop_beats_to_come() {
  Speaker.hush()
  playhead.clear()
}

pub action play(track: Track) {
  restart if running

  // The speaker is given just what the track chose for this beat.
  claim before Speaker.play(given, _) {
    last Track.sounds_at(track, _, _, _, _) returned some(chosen) and chosen == given
  }

  // The beats are taken in order from the first, with none skipped or repeated.
  claim before Track.sounds_at(_, position, _, _, _) { position == Track.sounds_at.calls.size }

  // If there's a speaker, each beat is sent to it once before the next is chosen.
  claim before Track.sounds_at(_, position, _, _, _) {
    if last Speaker.wake returned :ready { Speaker.play.calls.size == position }
  }

  // Nothing is left over from the track before.
  claim before Speaker.play(_, _) { Speaker.hush called }

  @playing = track
  @played_in = game.level
  drop_beats_to_come()
  has_sound = await wake_speaker_for(track)

  var position: Size = 0
  var next_starts_in = speaker.start_delay
  while sounds_now(track, position) is some(sounds) {
    invariant if has_sound { Speaker.play.calls.size == position }

    // The speaker keeps the time, so after a stall the beats carry on from wherever it has got to.
    // With no sound, the playhead goes by the page's own reckoning instead.
    length = beat_length(track)
    starts_in = if has_sound { Speaker.play(sounds, length.ms()) } else { next_starts_in }
    playhead.add_beat(position, starts_in)
    position += 1
    next_starts_in = await wait_until_within_lead(starts_in + length)
  }

  // The track isn't over until its last beat has been heard out.
  await sleep(next_starts_in)
  @playing = none
}

// Returns whether the browser will play any sound.
fn wake_speaker_for(track: Track) -> Bool {
  has_sound = await Speaker.wake() is :ready
  @has_no_sound = not has_sound
  if has_sound { Speaker.prepare(track.repertoire(game.guess)) }
  has_sound
}

fn sounds_now(track: Track, position: Size) -> List<Sound>? {
  track.sounds_at(position, game.puzzle, game.guess, preferences.has_metronome)
}

fn beat_length(track: Track) -> Duration {
  if track == :piece { piece_beat_length } else { preferences.tempo.beat_length }
}

// Waits until it's time to send a beat, and returns how soon the beat then starts.
fn wait_until_within_lead(starts_in: Duration) -> Duration {
  // One that's within the lead goes at once, since any wait would let in a hold-up.
  if starts_in <= speaker.lead { return starts_in }
  await sleep(starts_in - speaker.lead)
  speaker.lead
}

// A track stops by itself for just two reasons: its button has gone, or the tab has been hidden.
task stop_when_its_button_has_gone {
  run while @playing is some(track) and not has_button(track)

  stop()
}

task stop_when_hidden {
  loop {
    await Window.wait_for(["visibilitychange"])
    if not Window.is_visible() { stop() }
  }
}

// This follows what's on screen and not the controls, since another tab may turn the switch or
// solve the attic.
fn has_button(track: Track) -> Bool {
  @played_in == game.level and match track {
    :clue(_) => true
    :yours(heard) => has_strips(heard) and not preferences.takes_out_leaks
    :others(heard) => has_strips(heard) and preferences.takes_out_leaks
    :piece => game.is_solved
  }
}

fn has_strips(heard: Line) -> Bool { not game.is_solved and selection.lines.has(heard) }
