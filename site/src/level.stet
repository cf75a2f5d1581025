// Names each puzzle that the page can set, for its address and for saved work.
import ./puzzle { Puzzle }
import ./tour
import ./weather { Weather }

pub type StopIndex = Int where 0 <= it < tour.stops.size

pub type Level = tour(StopIndex) | fresh(weather: Weather, seed: u32)

pub fn Level.puzzle(self) -> Puzzle {
  match self {
    :tour(index) => tour.stops[index].puzzle()
    :fresh(weather, seed) => weather.puzzle(seed)
  }
}

pub fn Level.title(self) -> Text {
  match self {
    :tour(index) => tour.stops[index].title
    :fresh(weather, _) => weather.title
  }
}

pub fn Level.caption(self) -> Text {
  match self {
    :tour(index) => "Attic {index + 1} of {tour.stops.size}"
    :fresh(_, seed) => "No. {seed}"
  }
}

pub fn Level.lesson(self) -> Text {
  match self {
    :tour(index) => tour.stops[index].lesson
    :fresh(_, _) => "This attic has exactly one answer, and you never need to guess. Its address brings a friend to the same one."
  }
}

// The tour comes first, and then each weather from the lightest, by rising number.
pub fn Level.rank(self) -> (Int, Int) {
  match self {
    :tour(index) => (-1, index)
    :fresh(weather, seed) => (Int(weather), seed)
  }
}

// An id is "3" for the tour's third attic, or "shower-41" for a fresh one.
pub fn Level.id(self) -> Text {
  match self {
    :tour(index) => "{index + 1}"
    :fresh(weather, seed) => "{weather.name}-{seed}"
  }
}

pub fn Level.from_id(id: Str) -> Level? {
  if id.cut('-') is (name, some(seed)) {
    return Level.fresh(try Weather.from_name(name), try u32.of(try seed.to_int()))
  }

  number = try id.to_int()
  Level.tour(try StopIndex.of(number - 1))
}
