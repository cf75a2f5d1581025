// Which level is open. It's in the page's address, so that Back works and a link can share it.
import router
import storage
import time
import ./level { Level }
import ./tour
import ./weather { Weather }

// Seeds are kept short enough to say aloud.
const seed_count = 100_000

live last_opened = storage.slot("last-attic", Text("1"))

// This is read just once, so that another tab can't change this one's level.
var opening = Level.from_id(@last_opened.value) else Level.tour(0)

live named_id = router.query("attic") else ""

pub live level = Level.from_id(@named_id) else @opening

// This is read before the address is put right.
pub var came_by_bad_link = not @named_id.is_empty() and Level.from_id(@named_id) is none

task remember_level {
  restart on @level

  @last_opened.set(@level.id())
  if router.query("attic") != @level.id() { router.replace("?attic={@level.id()}") }
}

pub fn open(chosen: Level) {
  if chosen != @level { router.push("?attic={chosen.id()}") }
}

pub fn open_fresh(weather: Weather) { open(:fresh(weather, u32(Random.below(seed_count)))) }

// Everyone gets the same attic on the same date of their own calendar.
pub fn open_todays() {
  today = time.date(Clock.now() + 1m * Window.utc_offset_minutes())
  open(:fresh(:shower, u32(today.year * 10_000 + today.month * 100 + today.day)))
}

pub fn open_next() {
  match @level {
    :tour(index) if index + 1 < tour.stops.size => open(:tour(index + 1))
    :tour(_) => open_fresh(:downpour)
    :fresh(weather, _) => open_fresh(weather)
  }
}
