// Searches for the step that a hint should give next.
import ./attic { Attic }
import ./grid { Grid, Line, Spot, each_tile_drips_into_two_pans }
import ./reason { Reason, Rule }
import ./rhythm { Beat, loop_beats }
import ./sheet { Sheet }
import ./step { Step }

// The kinds of reason, in the order in which they're tried.
type Kind = last_option | silences | beat

// No reason gives a step for any tile.
pub spec fn has_no_steps(answer: Attic, sheet: Sheet) -> Bool {
  every spot in 0..answer.tiles.size {
    every reason: Reason { not reason.gives_a_step(answer, sheet, spot) }
  }
}

spec fn kind_of(reason: Reason) -> Kind {
  match reason {
    :last_option => :last_option
    :silences => :silences
    :beat(_, _, _) => :beat
  }
}

// Of the first kind that has any steps, this is the first step that leaves the fewest options.
pub fn next(answer: Attic, sheet: Sheet) -> Step? {
  claim if result is some(step) { step.is_true_of(answer, sheet) }
  claim if result is none { has_no_steps(answer, sheet) }
  claim if result is some(step) { step.reason.gives_a_step(answer, sheet, step.spot) }

  for kind in Kind.all {
    steps = steps_of(kind, answer, sheet)
    if not steps.is_empty() { return steps.min_by(step => step.left.size) }
  }

  none
}

fn steps_of(kind: Kind, answer: Attic, sheet: Sheet) -> List<Step> {
  claim every step in result { step.is_true_of(answer, sheet) }
  claim every step in result { step.reason.gives_a_step(answer, sheet, step.spot) }
  claim if result.is_empty() {
    every spot in 0..answer.tiles.size {
      every reason: Reason {
        kind_of(reason) != kind or not reason.gives_a_step(answer, sheet, spot)
      }
    }
  }

  var steps = List<Step>()
  for spot in 0..answer.tiles.size {
    reasons = reasons_to_try(kind, answer.grid, spot)
    spec had_none = steps.is_empty()
    for at, reason in reasons {
      invariant if steps.is_empty() {
        had_none and every tried in reasons[..at] { not tried.gives_a_step(answer, sheet, spot) }
      }

      steps.push(useful_step_by(reason, answer, sheet, spot) else continue)
    }

    prove every reason: Reason {
      if kind_of(reason) == kind and reason.holds(answer, sheet, spot) { reasons.has(reason) }
    } by {
      if reason.holds(answer, sheet, spot) { no_reason_goes_untried(reason, answer, sheet, spot) }
    }
  }

  steps
}

// These are in the order that breaks ties: row before column, and then the earliest beat.
fn reasons_to_try(kind: Kind, grid: Grid, spot: Spot) -> List<Reason> {
  match kind {
    :last_option => [:last_option]
    :silences => [:silences]
    :beat => reasons_along(grid, grid.row_of(spot)) + reasons_along(grid, grid.column_of(spot))
  }
}

proof fn no_reason_goes_untried(reason: Reason, answer: Attic, sheet: Sheet, spot: Spot) {
  require spot < answer.tiles.size and reason.holds(answer, sheet, spot)
  claim reasons_to_try(kind_of(reason), answer.grid, spot).has(reason)

  if reason is :beat(line, _, rule) {
    each_tile_drips_into_two_pans(answer.grid, spot, line)
    prove line == answer.grid.row_of(spot) or line == answer.grid.column_of(spot)
    prove rules_among(answer.grid.spots_in(line)).has(rule) by { cases rule }
    prove reasons_along(answer.grid, line).has(reason)
  }
}

fn reasons_along(grid: Grid, line: Line) -> List<Reason> {
  claim every beat: Beat {
    every rule in rules_among(grid.spots_in(line)) { result.has(:beat(line, beat, rule)) }
  }

  rules = rules_among(grid.spots_in(line))
  var reasons = List<Reason>()
  for beat in 0..loop_beats {
    invariant every earlier: Beat {
      earlier >= beat or every rule in rules { reasons.has(:beat(line, earlier, rule)) }
    }

    reasons.extend(rules.map(rule => Reason.beat(line, beat, rule)))
  }

  reasons
}

fn rules_among(spots: [Spot]) -> List<Rule> {
  claim result.has(:alone)
  claim every at in spots { result.has(:joins(at)) and result.has(:yields_to(at)) }

  var rules: List<Rule> = [:alone]
  for at in spots {
    rules.push(:joins(at))
    rules.push(:yields_to(at))
  }

  rules
}

fn useful_step_by(reason: Reason, answer: Attic, sheet: Sheet, spot: Spot) -> Step? {
  proved require spot < answer.tiles.size
  claim if result is some(step) { step.is_true_of(answer, sheet) }
  claim (result is not none) == reason.gives_a_step(answer, sheet, spot)
  claim if result is some(step) { (step.spot, step.reason) == (spot, reason) }

  step = try Step.by(reason, answer, sheet, spot)
  count = step.left.size
  is_of_use = if reason == :last_option { count == 1 } else { count < sheet.options(spot).size }
  if is_of_use { step } else { none }
}
