// One step of reasoning about one tile, from a clue or two and the player's notes.
import ./attic { Attic, pulse_by_tiles }
import ./chance { Chance }
import ./grid { Grid, Line, Spot, each_tile_drips_into_two_pans }
import ./rhythm { Beat, Tile, describe_options, loop_beats }
import ./sheet { Sheet }
import ./silences { keeps_silences, the_answer_keeps_its_silences }

// A tile makes a single beat alone, joins another in a crowded one, or yields a single one.
pub type Rule = alone | joins(Spot) | yields_to(Spot)

pub type Reason = last_option | silences | beat(line: Line, beat: Beat, rule: Rule)

// The kinds of reason, in the order in which they're tried.
type Kind = last_option | silences | beat

// `left` is those of the tile's options that the reason permits.
pub data Step { spot: Spot, reason: Reason, left: List<Tile> }

// Whether what a reason says of its beat and of the line's other tiles is so.
pub fn Reason.holds(self, answer: Attic, sheet: Sheet, spot: Spot) -> Bool {
  :beat(line, beat, rule) = self else return true
  spots = answer.grid.spots_in(line)
  pulse = answer.pulse(line, beat)
  spots.has(spot) and match rule {
    :alone => pulse == :single and spots.all(at => at == spot or not could_drip(sheet, at, beat))
    :joins(other) => pulse == :crowded
      and other != spot
      and spots.has(other)
      and spots.all(at => at == spot or could_drip(sheet, at, beat) == (at == other))
    :yields_to(other) =>
      pulse == :single and other != spot and spots.has(other) and must_drip(sheet, other, beat)
  }
}

fn could_drip(sheet: Sheet, spot: Spot, beat: Beat) -> Bool {
  Chance.among(sheet.options(spot), beat) != :cannot_drip
}

fn must_drip(sheet: Sheet, spot: Spot, beat: Beat) -> Bool {
  Chance.among(sheet.options(spot), beat) == :must_drip
}

pub fn Reason.permits(self, answer: Attic, spot: Spot, tile: Tile) -> Bool {
  match self {
    :last_option => true
    :silences => keeps_silences(answer, spot, tile)
    :beat(_, beat, :alone | :joins(_)) => tile.drips_on(beat)
    :beat(_, beat, :yields_to(_)) => not tile.drips_on(beat)
  }
}

fn Reason.leaves(self, answer: Attic, spot: Spot, options: [Tile]) -> List<Tile> {
  claim every tile: Tile {
    result.has(tile) == (options.has(tile) and @permits(answer, spot, tile))
  }

  claim (result.size < options.size) == any tile in options { not @permits(answer, spot, tile) }

  options.filter(tile => @permits(answer, spot, tile))
}

// Whether another attic agrees with the answer on the clues that a reason names.
spec fn Reason.is_heard_in(self, attic: Attic, answer: Attic, spot: Spot) -> Bool {
  attic.grid == answer.grid and match self {
    :last_option => true
    :silences => every beat: Beat {
      (row, column) = (answer.grid.row_of(spot), answer.grid.column_of(spot))
      (answer.pulse(row, beat) != :silent or attic.pulse(row, beat) == :silent)
        and (answer.pulse(column, beat) != :silent or attic.pulse(column, beat) == :silent)
    }
    :beat(line, beat, _) => attic.pulse(line, beat) == answer.pulse(line, beat)
  }
}

// It's about an unmarked tile, its reason holds, and it lists once each option that's permitted.
pub spec fn Step.is_true_of(self, answer: Attic, sheet: Sheet) -> Bool {
  @spot < answer.tiles.size
    and sheet.notes(@spot).mark is none
    and @reason.holds(answer, sheet, @spot)
    and every tile: Tile {
      is_left = sheet.is_option(@spot, tile) and @reason.permits(answer, @spot, tile)
      @left.count(other => other == tile) == (if is_left { 1 } else { 0 })
    }
}

// It's right for every attic that fits the notes and the clues that it names, whatever the rest
// say.
pub spec fn Step.follows(self, answer: Attic, sheet: Sheet) -> Bool {
  every attic: Attic {
    if sheet.allows(attic) and @reason.is_heard_in(attic, answer, @spot) {
      @left.has(attic.tiles[@spot])
    }
  }
}

pub proof fn a_reason_is_sound(
  reason: Reason,
  answer: Attic,
  sheet: Sheet,
  spot: Spot,
  attic: Attic,
) {
  require spot < answer.tiles.size and reason.holds(answer, sheet, spot)
  require sheet.allows(attic) and reason.is_heard_in(attic, answer, spot)
  claim reason.permits(answer, spot, attic.tiles[spot])

  match reason {
    :last_option => {}
    :silences => the_answer_keeps_its_silences(attic, spot)
    :beat(line, beat, _) => {
      pulse_by_tiles(attic, line, beat)
      prove every at in answer.grid.spots_in(line) { sheet.options(at).has(attic.tiles[at]) }
      prove every at in answer.grid.spots_in(line) {
        if attic.tiles[at].drips_on(beat) {
          could_drip(sheet, at, beat)
        } else {
          not must_drip(sheet, at, beat)
        }
      }
    }
  }
}

pub proof fn a_true_step_follows(step: Step, answer: Attic, sheet: Sheet) {
  require step.is_true_of(answer, sheet)
  claim step.follows(answer, sheet)
  claim if sheet.allows(answer) { step.left.has(answer.tiles[step.spot]) }

  prove every attic: Attic {
    if sheet.allows(attic) and step.reason.is_heard_in(attic, answer, step.spot) {
      step.left.has(attic.tiles[step.spot])
    }
  } by {
    if sheet.allows(attic) and step.reason.is_heard_in(attic, answer, step.spot) {
      a_reason_is_sound(step.reason, answer, sheet, step.spot, attic)
    }
  }
}

// No reason gives a step for any tile.
pub spec fn has_no_steps(answer: Attic, sheet: Sheet) -> Bool {
  every spot in 0..answer.tiles.size {
    every reason: Reason { not reason.gives_a_step(answer, sheet, spot) }
  }
}

pub spec fn Reason.gives_a_step(self, answer: Attic, sheet: Sheet, spot: Spot) -> Bool {
  sheet.notes(spot).mark is none
    and @holds(answer, sheet, spot)
    and if self == :last_option {
      sheet.options(spot).size == 1
    } else {
      any tile in sheet.options(spot) { not @permits(answer, spot, tile) }
    }
}

spec fn Reason.kind(self) -> Kind {
  match self {
    :last_option => :last_option
    :silences => :silences
    :beat(_, _, _) => :beat
  }
}

// Of the first kind that has any steps, this is the first step that leaves the fewest options.
pub fn next(answer: Attic, sheet: Sheet) -> Step? {
  claim if result is some(step) { step.is_true_of(answer, sheet) }
  claim if result is none { has_no_steps(answer, sheet) }
  claim if result is some(step) { step.reason.gives_a_step(answer, sheet, step.spot) }

  for kind in Kind.all {
    steps = steps_of(kind, answer, sheet)
    if not steps.is_empty() { return steps.min_by(step => step.left.size) }
  }

  none
}

fn steps_of(kind: Kind, answer: Attic, sheet: Sheet) -> List<Step> {
  claim every step in result { step.is_true_of(answer, sheet) }
  claim every step in result { step.reason.gives_a_step(answer, sheet, step.spot) }
  claim if result.is_empty() {
    every spot in 0..answer.tiles.size {
      every reason: Reason {
        reason.kind() != kind or not reason.gives_a_step(answer, sheet, spot)
      }
    }
  }

  var steps = List<Step>()
  for spot in 0..answer.tiles.size {
    reasons = reasons_to_try(kind, answer.grid, spot)
    spec had_none = steps.is_empty()
    for at, reason in reasons {
      invariant if steps.is_empty() {
        had_none and every tried in reasons[..at] { not tried.gives_a_step(answer, sheet, spot) }
      }

      steps.push(step_by(reason, answer, sheet, spot) else continue)
    }

    prove every reason: Reason {
      if reason.kind() == kind and reason.holds(answer, sheet, spot) { reasons.has(reason) }
    } by {
      if reason.holds(answer, sheet, spot) { no_reason_goes_untried(reason, answer, sheet, spot) }
    }
  }

  steps
}

// These are in the order that breaks ties: row before column, and then the earliest beat.
fn reasons_to_try(kind: Kind, grid: Grid, spot: Spot) -> List<Reason> {
  match kind {
    :last_option => [:last_option]
    :silences => [:silences]
    :beat => reasons_along(grid, grid.row_of(spot)) + reasons_along(grid, grid.column_of(spot))
  }
}

proof fn no_reason_goes_untried(reason: Reason, answer: Attic, sheet: Sheet, spot: Spot) {
  require spot < answer.tiles.size and reason.holds(answer, sheet, spot)
  claim reasons_to_try(reason.kind(), answer.grid, spot).has(reason)

  if reason is :beat(line, _, rule) {
    each_tile_drips_into_two_pans(answer.grid, spot, line)
    prove line == answer.grid.row_of(spot) or line == answer.grid.column_of(spot)
    prove rules_among(answer.grid.spots_in(line)).has(rule) by { cases rule }
    prove reasons_along(answer.grid, line).has(reason)
  }
}

fn reasons_along(grid: Grid, line: Line) -> List<Reason> {
  claim every beat: Beat {
    every rule in rules_among(grid.spots_in(line)) { result.has(:beat(line, beat, rule)) }
  }

  rules = rules_among(grid.spots_in(line))
  var reasons = List<Reason>()
  for beat in 0..loop_beats {
    invariant every earlier: Beat {
      earlier >= beat or every rule in rules { reasons.has(:beat(line, earlier, rule)) }
    }

    reasons.extend(rules.map(rule => Reason.beat(line, beat, rule)))
  }

  reasons
}

fn rules_among(spots: [Spot]) -> List<Rule> {
  claim result.has(:alone)
  claim every at in spots { result.has(:joins(at)) and result.has(:yields_to(at)) }

  var rules: List<Rule> = [:alone]
  for at in spots {
    rules.push(:joins(at))
    rules.push(:yields_to(at))
  }

  rules
}

fn step_by(reason: Reason, answer: Attic, sheet: Sheet, spot: Spot) -> Step? {
  proved require spot < answer.tiles.size
  claim if result is some(step) { step.is_true_of(answer, sheet) }
  claim (result is not none) == reason.gives_a_step(answer, sheet, spot)
  claim if result is some(step) { (step.spot, step.reason) == (spot, reason) }

  if sheet.notes(spot).mark is not none or not reason.holds(answer, sheet, spot) { return none }
  options = sheet.options(spot)
  left = reason.leaves(answer, spot, options)
  is_of_use = if reason == :last_option { left.size == 1 } else { left.size < options.size }
  if is_of_use { Step { spot, reason, left } } else { none }
}

pub spec fn Step.leaves_now(self, answer: Attic, sheet: Sheet, tile: Tile) -> Bool {
  sheet.is_option(@spot, tile) and @reason.permits(answer, @spot, tile)
}

pub spec fn Step.leaves_only(self, answer: Attic, sheet: Sheet, only: Tile) -> Bool {
  every tile: Tile { @leaves_now(answer, sheet, tile) == (tile == only) }
}

pub spec fn Step.has_any_to_cross_off(self, answer: Attic, sheet: Sheet) -> Bool {
  any tile in sheet.options(@spot) { not @reason.permits(answer, @spot, tile) }
}

// Its tile is unmarked, its reason holds, and it leaves nothing now that it didn't at first.
pub spec fn Step.still_follows(self, answer: Attic, sheet: Sheet) -> Bool {
  sheet.notes(@spot).mark is none
    and @reason.holds(answer, sheet, @spot)
    and every tile: Tile { not @leaves_now(answer, sheet, tile) or @left.has(tile) }
}

// The step with what it leaves now, or none if it no longer follows or has been carried out.
pub fn Step.as_it_stands(self, answer: Attic, sheet: Sheet) -> Step? {
  require @spot < answer.tiles.size
  claim if result is some(step) {
    step.is_true_of(answer, sheet) and (step.spot, step.reason) == (@spot, @reason)
  }

  claim if result is some(step) {
    step.left.size <= 1 or any tile in sheet.options(@spot) { not step.left.has(tile) }
  }

  claim if @is_true_of(answer, sheet) and @reason.gives_a_step(answer, sheet, @spot) {
    result is not none
  }

  claim if @still_follows(answer, sheet) {
    (result is not none)
      == (@has_any_to_cross_off(answer, sheet)
        or any only: Tile { @leaves_only(answer, sheet, only) })
  }

  if sheet.notes(@spot).mark is not none or not @reason.holds(answer, sheet, @spot) { return none }
  options = sheet.options(@spot)
  left = @reason.leaves(answer, @spot, options)
  prove every tile in left {
    if @is_true_of(answer, sheet) { @left.count(other => other == tile) == 1 and @left.has(tile) }
  }

  if not left.all(tile => @left.has(tile)) { return none }
  prove if left.size == 1 { @leaves_only(answer, sheet, left[0]) }

  // A step that has come down to one option isn't carried out until that's marked.
  if left.size == 1 or left.size < options.size { Step { ..self, left } } else { none }
}

pub fn Step.explain(self, grid: Grid) -> Text {
  name = grid.name_of(@spot)
  why = match @reason {
    :last_option => "Everything else is crossed off."
    :silences => {
      lines = "{grid.row_of(@spot).describe()} and {grid.column_of(@spot).describe()}"
      "{name} can't drip in the silences of {lines}."
    }
    :beat(line, beat, rule) => "Beat {beat + 1} of {line.describe()} is {rule.explain(grid, name)}."
  }

  match @left.size {
    1 => "{why} Only {@left[0].describe()} is left for {name}."
    2..=4 => "{why} That leaves {@left.size} options for {name}: {describe_options(@left)}."
    else => "{why} That leaves {@left.size} options for {name}."
  }
}

fn Rule.explain(self, grid: Grid, name: Str) -> Text {
  match self {
    :alone => "single, and no other tile there could drip then, so {name} must"
    :joins(other) =>
      "crowded, and only {grid.name_of(other)} could join in, so {name} must drip then"
    :yields_to(other) => "single, and {grid.name_of(other)} must drip then, so {name} can't"
  }
}
