// How the player likes to listen, which is kept between visits.
import json { Json }
import storage
import ./saves

pub table Tempo | title: Str | beat_length: Duration {
  slow          | "Slow"     | 520ms
  steady        | "Steady"   | 360ms
  brisk         | "Brisk"    | 240ms
}

Tempo is Json

data Preferences {
  shows_strips: Bool = true,
  has_metronome: Bool = true,
  tempo: Tempo = :steady,
  takes_out_leaks: Bool = false,
}

Preferences is Json

live saved = storage.slot("preferences", Preferences {})

pub live shows_strips = @saved.value.shows_strips
pub live has_metronome = @saved.value.has_metronome
pub live tempo = @saved.value.tempo
pub live takes_out_leaks = @saved.value.takes_out_leaks

pub view Controls() {
  // No switch writes an attic's work.
  claim never uses saves.write

  <div class="controls">
    <label>
      <input
        type="checkbox"
        role="switch"
        checked={@shows_strips}
        on.change={@saved.change(it => it.shows_strips = checked)}
      />
      "Written strips"
    </label>
    <label>
      <input
        type="checkbox"
        role="switch"
        checked={@has_metronome}
        on.change={@saved.change(it => it.has_metronome = checked)}
      />
      "Metronome"
    </label>
    <label>
      <input
        type="checkbox"
        role="switch"
        checked={@takes_out_leaks}
        on.change={@saved.change(it => it.takes_out_leaks = checked)}
      />
      "Take out my leaks"
    </label>
    <div class="segmented" role="group" aria-label="Tempo">
      for choice in Tempo.all {
        <button
          class="small"
          aria-pressed={choice == @tempo}
          on.click={@saved.change(it => it.tempo = choice)}
        >
          {choice.title}
        </button>
      }
    </div>
  </div>
}
