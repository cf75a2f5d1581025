// Puts a step into words.
import ./grid { Grid }
import ./reason { Rule }
import ./rhythm { describe_options }
import ./step { Step }

pub fn explain(step: Step, grid: Grid) -> Text {
  name = grid.name_of(step.spot)
  why = match step.reason {
    :last_option => "Everything else is crossed off."
    :silences => {
      lines = "{grid.row_of(step.spot).describe()} and {grid.column_of(step.spot).describe()}"
      "{name} can't drip in the silences of {lines}."
    }
    :beat(line, beat, rule) =>
      "Beat {beat + 1} of {line.describe()} is {explain_rule(rule, grid, name)}."
  }

  match step.left.size {
    1 => "{why} Only {step.left[0].describe()} is left for {name}."
    2..=4 => "{why} That leaves {step.left.size} options for {name}: {describe_options(step.left)}."
    else => "{why} That leaves {step.left.size} options for {name}."
  }
}

fn explain_rule(rule: Rule, grid: Grid, name: Str) -> Text {
  match rule {
    :alone => "single, and no other tile there could drip then, so {name} must"
    :joins(other) =>
      "crowded, and only {grid.name_of(other)} could join in, so {name} must drip then"
    :yields_to(other) => "single, and {grid.name_of(other)} must drip then, so {name} can't"
  }
}
