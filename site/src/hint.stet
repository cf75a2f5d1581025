// Finds the next thing that a stuck player could work out, and the reasons for it.
import ./attic { Attic }
import ./grid { Spot }
import ./rhythm { Tile, all_tiles }
import ./sheet { Sheet }
import ./solver { Deduction, Options, clues_of }

// The silences leave `candidates` for a tile, and then `reasons` rule out all but one.
pub data Lead { spot: Spot, candidates: List<Tile>, reasons: List<Deduction> }

pub type Hint = mistake(Spot) | lead(Lead)

pub fn Hint.spot(self) -> Spot {
  match self {
    :mistake(spot) => spot
    :lead(lead) => lead.spot
  }
}

pub fn is_mistaken(answer: Attic, sheet: Sheet, spot: Spot) -> Bool {
  notes = sheet.notes(spot)
  tile = answer.tiles[spot]
  (notes.mark is some(mark) and mark != tile) or notes.ruled_out.has(tile)
}

// A mistake comes first, since nothing sound can be built on it.
pub fn find(answer: Attic, sheet: Sheet) -> Hint? {
  var options = Options(answer.grid)
  var unmarked = List<Spot>()
  for spot in 0..answer.tiles.size {
    if is_mistaken(answer, sheet, spot) { return Hint.mistake(spot) }
    if sheet.notes(spot).mark is some(tile) {
      options.settle(spot, tile)
    } else {
      unmarked.push(spot)
    }
  }

  Hint.lead(try easiest_lead(answer, options, unmarked))
}

// Runs the solver only until it settles one of these tiles.
fn easiest_lead(answer: Attic, take options: Options, unmarked: [Spot]) -> Lead? {
  clues = clues_of(answer)
  var known = List<Deduction>()
  loop {
    found = options.deductions(clues)
    if found.is_empty() { return none }
    for deduction in found { options.apply(deduction) }
    known.append(found)

    settled = unmarked.filter(spot => options.tiles[spot].size == 1)
    leads = settled.map(spot => lead_for(answer, spot, known))
    if not leads.is_empty() { return leads.min_by(lead => lead.candidates.size) }
  }
}

// To keep the explanation short, each reason is the one that rules out the most.
fn lead_for(answer: Attic, spot: Spot, known: [Deduction]) -> Lead {
  candidates = all_tiles.filter(tile => keeps_silences(answer, spot, tile))
  relevant = known.filter(deduction => deduction.spot == spot)
  var left = copy candidates, reasons = List<Deduction>()
  while left.size > 1 {
    best = relevant.min_by(deduction => left.count(tile => deduction.permits(tile)))
    reason = best else panic("a tile was settled for no reason")
    left.retain(tile => reason.permits(tile))
    reasons.push(reason)
  }

  Lead { spot, candidates, reasons }
}

fn keeps_silences(answer: Attic, spot: Spot, tile: Tile) -> Bool {
  lines = [answer.grid.row_of(spot), answer.grid.column_of(spot)]
  tile.drip_beats().all(beat => lines.all(line => answer.pulse(line, beat) != :silent))
}

pub fn Lead.explain(self, answer: Attic) -> List<Text> {
  grid = answer.grid
  lines = "{grid.row_of(@spot).describe()} and {grid.column_of(@spot).describe()}"
  name = grid.name_of(@spot)
  if @reasons.is_empty() {
    return ["No rhythm fits between the silences of {lines}, so {name} is dry."]
  }

  listed = if @candidates.size <= 4 {
    ": " + @candidates.map(tile => tile.describe()).join(", or ")
  } else {
    ""
  }

  opening = "The silences of {lines} leave {@candidates.size} options for {name}{listed}."
  [opening] + @reasons.map(reason => explain_reason(answer, reason)) + ["Only one option fits."]
}

fn explain_reason(answer: Attic, reason: Deduction) -> Text {
  name = answer.grid.name_of(reason.spot)
  beat = "beat {reason.beat + 1} of {reason.line.describe()}"
  if not reason.drips {
    return "The one drip on {beat} has to come from another tile."
  }

  if answer.pulse(reason.line, reason.beat) == :crowded {
    return "Without a drip from {name}, {beat} can't be crowded."
  }

  "No other tile can make the drip on {beat}."
}
