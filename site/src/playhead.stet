// Which beat of the track is being heard. Beats are sent ahead, so each waits here for its time.

// How many beats of the track came before the one that's being heard.
pub var position: Size? = none

data ComingBeat { position: Size, start: MonotonicTime }

var to_come = List<ComingBeat>()

pub fn add_beat(position: Size, starts_in: Duration) {
  @to_come.push(ComingBeat { position, start: Clock.monotonic() + starts_in })
}

pub fn clear() {
  @to_come.clear()
  @position = none
}

task move {
  run while @to_come.first() is some(first)

  await sleep(first.start - Clock.monotonic())

  // After a hold-up, more than one beat may have started.
  now = Clock.monotonic()
  reached = @to_come.last_where(beat => beat.start <= now) else first
  @position = reached.position
  @to_come.retain(beat => beat.position > reached.position)
}
