// Which sounds a pan makes on each beat.
import ./attic { Attic, Pulse }
import ./grid { Line }
import ./rhythm { Beat }

// A plink is one drip and a splash is several. The knock and the tick are the metronome's. A tuned
// pan's pitch is a MIDI note number.
pub type Sound = plink | splash | knock | tick | tuned(pitch: Int)

pub fn clue_sounds(pulse: Pulse, beat: Beat, has_metronome: Bool) -> List<Sound> {
  // What's heard is what's written, whatever the metronome does.
  claim result.count(sound => sound == :plink) == (if pulse == :single { 1 } else { 0 })
  claim result.count(sound => sound == :splash) == (if pulse == :crowded { 1 } else { 0 })

  // The metronome knocks on the first beat and ticks on the rest, and there's no other sound.
  claim result.filter(sound => sound is not (:plink | :splash))
    == (if not has_metronome { [] } else if beat == 0 { [Sound.knock] } else { [Sound.tick] })

  var sounds = List<Sound>()
  if pulse == :single { sounds.push(:plink) }
  if pulse == :crowded { sounds.push(:splash) }
  if has_metronome {
    sounds.push(if beat == 0 { :knock } else { :tick })
  }

  sounds
}

// The ear learns all that the eye does, and nothing more, such as which tile dripped or how many.
pub proof fn sounds_tell_just_the_strip(
  a: Attic,
  b: Attic,
  line: Line,
  beat: Beat,
  has_metronome: Bool,
) {
  spec written_a = a.strip(line)[beat]
  spec written_b = b.strip(line)[beat]
  claim (clue_sounds(written_a, beat, has_metronome) == clue_sounds(written_b, beat, has_metronome))
    == (written_a == written_b)
}
