// Finds the next thing that a stuck player could work out, and the reasons for it.
import ./attic { Attic }
import ./grid { Spot }
import ./rhythm { Tile, all_tiles }
import ./sheet { Sheet }
import ./silences { breaks_a_silence, keeps_silences, the_answer_keeps_its_silences }
import ./solver { Deduction, Options, clues_of }

// The silences leave `candidates` for a tile, and then `reasons` rule out all but one.
pub data Lead { spot: Spot, candidates: List<Tile>, reasons: List<Deduction> }

pub type Hint = mistake(Spot) | lead(Lead)

pub fn Hint.spot(self) -> Spot {
  match self {
    :mistake(spot) => spot
    :lead(lead) => lead.spot
  }
}

// It lists each option that the silences leave, once. Its reasons are true of its own tile, and the
// only option that they leave is the right one.
spec fn Lead.is_true_of(self, answer: Attic) -> Bool {
  @spot < answer.tiles.size
    and every tile: Tile {
      @candidates.count(other => other == tile)
        == (if breaks_a_silence(answer, @spot, tile) { 0 } else { 1 })
    }
    and every reason in @reasons { reason.spot == @spot and reason.is_true_of(answer) }
    and every tile: Tile {
      (@candidates.has(tile) and @reasons.all(reason => reason.permits(tile)))
        == (tile == answer.tiles[@spot])
    }
}

pub fn is_mistaken(answer: Attic, sheet: Sheet, spot: Spot) -> Bool {
  // A marked tile is judged by its mark, so a right one is never called wrong.
  claim match sheet.notes(spot).mark {
    some(mark) => result == (mark != answer.tiles[spot])
    none => result == sheet.notes(spot).ruled_out.has(answer.tiles[spot])
  }

  notes = sheet.notes(spot)
  tile = answer.tiles[spot]
  (notes.mark is some(mark) and mark != tile) or notes.ruled_out.has(tile)
}

// A mistake comes first, since nothing sound can be built on it.
pub fn find(answer: Attic, sheet: Sheet) -> Hint? {
  claim if result is some(:mistake(spot)) {
    spot < answer.tiles.size and is_mistaken(answer, sheet, spot)
  } else {
    every spot in 0..answer.tiles.size { not is_mistaken(answer, sheet, spot) }
  }

  claim if result is some(:lead(lead)) {
    lead.is_true_of(answer) and sheet.notes(lead.spot).mark is none
  }

  var options = Options(answer.grid)
  var unmarked = List<Spot>()
  for spot in 0..answer.tiles.size {
    if is_mistaken(answer, sheet, spot) { return Hint.mistake(spot) }
    if sheet.notes(spot).mark is some(tile) {
      options.settle(spot, tile)
    } else {
      unmarked.push(spot)
    }
  }

  Hint.lead(try easiest_lead(answer, options, unmarked))
}

// Runs the solver only until it settles one of these tiles.
fn easiest_lead(answer: Attic, take options: Options, unmarked: [Spot]) -> Lead? {
  proved require options.allows(answer)
  claim if result is some(lead) { lead.is_true_of(answer) and unmarked.has(lead.spot) }

  clues = clues_of(answer)
  var known = List<Deduction>()
  loop {
    invariant options.allows(answer)
    invariant every deduction in known { deduction.is_true_of(answer) }

    found = options.deductions(clues)
    if found.is_empty() { return none }
    for deduction in found {
      invariant options.allows(answer)

      options.apply(deduction)
    }

    known.append(found)

    settled = unmarked.filter(spot => options.tiles[spot].size == 1)
    leads = settled.map(spot => lead_for(answer, spot, known))
    if not leads.is_empty() { return leads.min_by(lead => lead.candidates.size) }
  }
}

// To keep the explanation short, each reason is the one that rules out the most.
fn lead_for(answer: Attic, spot: Spot, known: [Deduction]) -> Lead {
  proved require spot < answer.tiles.size
  proved require every deduction in known { deduction.is_true_of(answer) }
  claim result.spot == spot and result.is_true_of(answer)

  candidates = all_tiles.filter(tile => keeps_silences(answer, spot, tile))
  prove every tile: Tile { all_tiles.count(other => other == tile) == 1 }
  prove every tile: Tile {
    candidates.count(other => other == tile)
      == (if keeps_silences(answer, spot, tile) { 1 } else { 0 })
  }

  relevant = known.filter(deduction => deduction.spot == spot)
  var left = copy candidates, reasons = List<Deduction>()
  while left.size > 1 {
    invariant every reason in reasons { reason.spot == spot and reason.is_true_of(answer) }
    invariant every tile: Tile {
      left.has(tile) == (candidates.has(tile) and reasons.all(reason => reason.permits(tile)))
    }

    best = relevant.min_by(deduction => left.count(tile => deduction.permits(tile)))
    reason = best else panic("a tile was settled for no reason")
    left.retain(tile => reason.permits(tile))
    reasons.push(reason)
  }

  proof the_answer_keeps_its_silences(answer, spot)
  prove candidates.has(answer.tiles[spot])
  prove left.has(answer.tiles[spot])
  Lead { spot, candidates, reasons }
}

pub fn Lead.explain(self, answer: Attic) -> List<Text> {
  grid = answer.grid
  lines = "{grid.row_of(@spot).describe()} and {grid.column_of(@spot).describe()}"
  name = grid.name_of(@spot)
  if @reasons.is_empty() {
    return ["No rhythm fits between the silences of {lines}, so {name} is dry."]
  }

  listed = if @candidates.size <= 4 {
    ": " + @candidates.map(tile => tile.describe()).join(", or ")
  } else {
    ""
  }

  opening = "The silences of {lines} leave {@candidates.size} options for {name}{listed}."
  [opening] + @reasons.map(reason => explain_reason(answer, reason)) + ["Only one option fits."]
}

fn explain_reason(answer: Attic, reason: Deduction) -> Text {
  name = answer.grid.name_of(reason.spot)
  beat = "beat {reason.beat + 1} of {reason.line.describe()}"
  if not reason.drips {
    return "The one drip on {beat} has to come from another tile."
  }

  if answer.pulse(reason.line, reason.beat) == :crowded {
    return "Without a drip from {name}, {beat} can't be crowded."
  }

  "No other tile can make the drip on {beat}."
}
