// The page's only way to make a sound. It's a port so that tests can listen to what's played.
import browser
import ./sound { Sound }
import ./synth

// Each beat is sent this far ahead, so the page can be held up for 300 ms with time to spare. It
// has to stay under half a second, which is how long the sound may take to follow a change.
pub const lead = 450ms

// A run's first beat sounds this soon, and so does one that was sent too late for its time.
pub const start_delay = 90ms

pub port Speaker {
  // A browser only allows the first sound after a click or a key press.
  wake() within 2s -> ready | unavailable

  // Ends the run of beats, and drops any that haven't sounded yet. The rest ring on.
  hush()

  // Synthesizes sounds ahead of time, since a slow device can't do that between two beats.
  prepare(sounds: [Sound])

  // Plays one beat, which starts where the previous one ended, and says how soon that is.
  play(sounds: [Sound], length_ms: Int) -> Duration
}

pub data WebAudio {}

pub WebAudio is Speaker {
  fn wake(self) -> Speaker.wake { await resume() }

  fn hush(self) { drop_cues() }

  fn prepare(self, sounds: [Sound]) { record_missing(sounds) }

  fn play(self, sounds: [Sound], length_ms: Int) -> Duration {
    schedule(sounds, F64(length_ms) / 1000.0)
  }
}

data Output { context: AudioContext, limiter: DynamicsCompressorNode }

var opened: Output? = none
var recordings = Map<Sound, AudioBuffer>()

// This is in seconds on the context's clock, which is steadier than the page's timers.
var next_beat = 0.0

data Cue { source: AudioBufferSourceNode, start: F64 }

// The sounds that may not have started yet.
var cues = List<Cue>()

fn resume() -> Speaker.wake {
  if @opened is none { @opened = open_output() }
  output = @opened else return :unavailable
  await output.context.resume() catch _ { return :unavailable }
  :ready
}

fn drop_cues() {
  output = @opened else return
  for cue in @cues {
    if cue.start > output.context.current_time { cue.source.stop() }
  }

  @cues.clear()
  @next_beat = 0.0
}

fn schedule(sounds: [Sound], seconds: F64) -> Duration {
  output = @opened else panic("the speaker hasn't been woken")
  record_missing(sounds)
  now = output.context.current_time
  @cues.retain(cue => cue.start > now)
  start = start_time(@next_beat, now)
  @next_beat = start + seconds
  for sound in sounds {
    source = AudioBufferSourceNode(output.context, buffer: @recordings[sound])
    source.connect(output.limiter)
    source.start(start)
    @cues.push(Cue { source, start })
  }

  Duration.from_ms(((start - now) * 1000.0).round().to_int() else panic("a beat has no time"))
}

// A beat keeps its planned time, unless that has passed.
fn start_time(planned: F64, now: F64) -> F64 {
  // No beat cuts the one before it short.
  claim not (result < planned)

  if now < planned { planned } else { now + F64(start_delay.ms()) / 1000.0 }
}

// The limiter keeps a dozen pans that are struck at once from clipping.
fn open_output() -> Output? {
  if not window.supports("AudioContext") { return none }
  context = AudioContext()
  limiter = DynamicsCompressorNode(context, threshold: -9, knee: 6, ratio: 20, attack: 0.001)
  limiter.connect(context.destination)
  Output { context, limiter }
}

fn record_missing(sounds: [Sound]) {
  for sound in sounds {
    if not @recordings.has(sound) { @recordings[sound] = record(sound) }
  }
}

fn record(sound: Sound) -> AudioBuffer {
  samples = synth.samples(sound)
  buffer = AudioBuffer(length: samples.size, sample_rate: synth.sample_rate)
  buffer.copy_to_channel(samples, 0)
  buffer
}
