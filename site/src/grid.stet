// The shape of a ceiling, and the names of its rows, columns and tiles.
import json { Json }

pub type Side = Int where 2 <= it <= 4

// A tile's place, counted along each row in turn from the top left.
pub type Spot = Size

pub type Line = row(Size) | column(Size)

pub Line is Json

pub data Grid { rows: Side, columns: Side }

pub fn Grid.tile_count(self) -> Size { @rows * @columns }

// Where a row and a column cross. The claims say what a line is by this, and the code by dividing.
pub spec fn Grid.spot_at(self, row: Int, column: Int) -> Int { row * @columns + column }

pub spec fn Grid.has_line(self, line: Line) -> Bool {
  match line {
    :row(row) => row < @rows
    :column(column) => column < @columns
  }
}

pub fn Grid.row_of(self, spot: Spot) -> Line { :row(spot / @columns) }

pub fn Grid.column_of(self, spot: Spot) -> Line { :column(spot % @columns) }

// The rows from the top, and then the columns from the left.
pub fn Grid.lines(self) -> List<Line> {
  claim result.size == @rows + @columns
  claim every row in 0..@rows { result[row] == :row(row) }
  claim every column in 0..@columns { result[@rows + column] == :column(column) }
  claim every line: Line { result.has(line) == @has_line(line) }

  List.filled_by(@rows, row => Line.row(row))
    + List.filled_by(@columns, column => Line.column(column))
}

pub fn Grid.spots_in(self, line: Line) -> List<Spot> {
  claim every spot in result { spot < @tile_count() }
  claim if not @has_line(line) { result.is_empty() }

  // A row is its tiles from the left, and a column its tiles from the top.
  claim if line is :row(row) and row < @rows {
    result.size == @columns
      and every column in 0..@columns { result[column] == @spot_at(row, column) }
  }

  claim if line is :column(column) and column < @columns {
    result.size == @rows and every row in 0..@rows { result[row] == @spot_at(row, column) }
  }

  var spots = List<Spot>()
  for spot in 0..@tile_count() {
    if @row_of(spot) == line or @column_of(spot) == line { spots.push(spot) }
  }

  spots
}

// No tile goes unheard, is counted twice, or drips into a pan that isn't its own.
pub proof fn each_tile_drips_into_two_pans(grid: Grid, spot: Spot, line: Line) {
  require spot < grid.tile_count()
  claim grid.lines().has(grid.row_of(spot)) and grid.lines().has(grid.column_of(spot))
  claim grid.spots_in(line).count(other => other == spot)
    == (if line == grid.row_of(spot) or line == grid.column_of(spot) { 1 } else { 0 })
}

// The tile of a line that's nearest to `spot`.
pub fn Grid.nearest_in(self, line: Line, spot: Spot) -> Spot {
  match line {
    :row(row) => row * @columns + spot % @columns
    :column(column) => spot / @columns * @columns + column
  }
}

// A move stops at the edge.
pub fn Grid.moved(self, spot: Spot, down: Int, across: Int) -> Spot {
  row = (spot / @columns + down).clamp(0, @rows - 1)
  column = (spot % @columns + across).clamp(0, @columns - 1)
  row * @columns + column
}

// A tile is named by its row and its column, as in "B3".
pub fn Grid.name_of(self, spot: Spot) -> Text { @row_of(spot).label() + @column_of(spot).label() }

pub fn Line.label(self) -> Text {
  match self {
    :row(row) => ["A", "B", "C", "D"][row]
    :column(column) => "{column + 1}"
  }
}

pub fn Line.describe(self) -> Text {
  if self is :row(_) { "row {@label()}" } else { "column {@label()}" }
}
