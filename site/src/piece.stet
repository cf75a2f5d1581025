// Arranges a solved attic for tuned pans. The leaks supply all of the rhythm, and this only
// chooses their pitches and when each joins in.
import ./attic { Attic }
import ./grid { Spot }
import ./rhythm { Beat }

// A bar is one twelve-beat loop.
pub const bar_count = 8
const opening_bars = 3

pub type Bar = Int where 0 <= it < bar_count

// A pitch is a MIDI note number, in which 60 is middle C.
pub data Note { spot: Spot, pitch: Int }

// Each bar has a chord of D major, and the steps that the tune takes through it.
data Harmony { chord: [Int; 4], tune: [Size; 6] }

const harmonies = [
  Harmony { chord: [50, 54, 57, 59], tune: [0, 1, 2, 1, 3, 2] },
  Harmony { chord: [47, 50, 54, 57], tune: [3, 2, 1, 2, 0, 1] },
  Harmony { chord: [43, 47, 50, 54], tune: [1, 2, 4, 3, 5, 4] },
  Harmony { chord: [45, 49, 52, 54], tune: [4, 3, 2, 3, 1, 2] },
  Harmony { chord: [47, 50, 54, 57], tune: [1, 2, 4, 3, 5, 4] },
  Harmony { chord: [43, 47, 50, 54], tune: [5, 4, 3, 4, 2, 3] },
  Harmony { chord: [45, 49, 52, 55], tune: [2, 4, 3, 2, 3, 1] },
  Harmony { chord: [50, 52, 54, 57], tune: [2, 0, 0, 0, 1, 0] },
]

// The leaks from the lowest pan to the highest. Slow leaks make the bass, and the quickest has the
// tune.
pub fn voices(attic: Attic) -> List<Spot> {
  claim result.size == attic.leak_count()
  claim every spot in result { spot < attic.tiles.size }
  claim every spot, tile in attic.tiles { result.has(spot) == (tile != :dry) }
  claim every spot: Spot { result.count(other => other == spot) <= 1 }

  var spots = List<Spot>()
  for spot, tile in attic.tiles {
    invariant spots.size <= spot

    if tile != :dry { spots.push(spot) }
  }

  spots.sorted_by(spot => attic.tiles[spot].drip_beats().size)
}

// The pans come in a few at a time, beginning with the tune.
pub fn has_joined(voice: Size, voice_count: Size, bar: Bar) -> Bool {
  (voice_count - 1 - voice) % opening_bars <= bar
}

pub fn notes(attic: Attic, bar: Bar, beat: Beat) -> List<Note> {
  // Every note is a real drip, and from the third bar on, every drip is a note.
  claim every note in result {
    note.spot < attic.tiles.size and attic.tiles[note.spot].drips_on(beat)
  }

  claim every spot, tile in attic.tiles {
    if bar >= 2 and tile.drips_on(beat) { result.any(note => note.spot == spot) }
  }

  // No drip is struck twice.
  claim every spot: Spot { result.count(note => note.spot == spot) <= 1 }

  // In the opening bars too, a pan that the score shows as playing strikes all of its drips.
  claim every voice, spot in voices(attic) {
    result.any(note => note.spot == spot)
      == (has_joined(voice, voices(attic).size, bar) and attic.tiles[spot].drips_on(beat))
  }

  claim never panics

  spots = voices(attic)
  var struck = List<Note>()
  for voice, spot in spots {
    invariant every other_voice, other in spots {
      struck.any(note => note.spot == other)
        == (other_voice < voice
          and has_joined(other_voice, spots.size, bar)
          and attic.tiles[other].drips_on(beat))
    }

    if not has_joined(voice, spots.size, bar) or not attic.tiles[spot].drips_on(beat) { continue }
    earlier_drips = attic.tiles[spot].drip_beats().count(other => other < beat)

    // This drip isn't an earlier one, so the tune still has a step for it.
    prove earlier_drips < attic.tiles[spot].drip_beats().size
    struck.push(Note { spot, pitch: pitch_of(voice, spots.size, harmonies[bar], earlier_drips) })
  }

  struck
}

spec fn is_struck(attic: Attic, spot: Spot, bar: Bar, beat: Beat) -> Bool {
  notes(attic, bar, beat).any(note => note.spot == spot)
}

pub proof fn no_bar_is_silent(attic: Attic, bar: Bar) {
  require attic.leak_count() > 0
  claim any beat: Beat { not notes(attic, bar, beat).is_empty() }

  spec tune = voices(attic)[voices(attic).size - 1]
  if attic.tiles[tune] is :leak(leak) { prove is_struck(attic, tune, bar, leak.first) }
}

// A pan that's heard at all in a bar plays its whole rhythm, in that bar and in every later one.
pub proof fn no_pan_drops_out(
  attic: Attic,
  spot: Spot,
  bar: Bar,
  beat: Beat,
  later_bar: Bar,
  other_beat: Beat,
) {
  require is_struck(attic, spot, bar, beat) and bar <= later_bar
  claim is_struck(attic, spot, later_bar, other_beat) == attic.tiles[spot].drips_on(other_beat)
}

// A chord's notes make a ladder with four rungs to the octave. The tune moves about at the top, and
// the other voices are spread over the rungs below, so no two share a pitch.
fn pitch_of(voice: Size, voice_count: Size, harmony: Harmony, earlier_drips: Size) -> Int {
  highest = voice_count - 1
  top = max(8, highest)
  rung = if voice == highest { top + harmony.tune[earlier_drips] } else { voice * top / highest }
  harmony.chord[rung % 4] + 12 * (rung / 4)
}
