// The shape of a ceiling, and the names of its rows, columns and tiles.
import json { Json }

pub type Side = Int where 2 <= it <= 4

// A tile's place, counted along each row in turn from the top left.
pub type Spot = Size

pub type Line = row(Size) | column(Size)

pub Line is Json

pub data Grid { rows: Side, columns: Side }

pub fn Grid.tile_count(self) -> Size { @rows * @columns }

pub fn Grid.row_of(self, spot: Spot) -> Line { :row(spot / @columns) }

pub fn Grid.column_of(self, spot: Spot) -> Line { :column(spot % @columns) }

// The rows from the top, and then the columns from the left.
pub fn Grid.lines(self) -> List<Line> {
  List.filled_by(@rows, row => Line.row(row))
    + List.filled_by(@columns, column => Line.column(column))
}

pub fn Grid.spots_in(self, line: Line) -> List<Spot> {
  claim every spot in result { spot < @tile_count() }

  var spots = List<Spot>()
  for spot in 0..@tile_count() {
    if @row_of(spot) == line or @column_of(spot) == line { spots.push(spot) }
  }

  spots
}

// The tile of a line that's nearest to `spot`.
pub fn Grid.nearest_in(self, line: Line, spot: Spot) -> Spot {
  match line {
    :row(row) => row * @columns + spot % @columns
    :column(column) => spot / @columns * @columns + column
  }
}

// A move stops at the edge.
pub fn Grid.moved(self, spot: Spot, down: Int, across: Int) -> Spot {
  row = (spot / @columns + down).clamp(0, @rows - 1)
  column = (spot % @columns + across).clamp(0, @columns - 1)
  row * @columns + column
}

// A tile is named by its row and its column, as in "B3".
pub fn Grid.name_of(self, spot: Spot) -> Text { @row_of(spot).label() + @column_of(spot).label() }

pub fn Line.label(self) -> Text {
  match self {
    :row(row) => ["A", "B", "C", "D"][row]
    :column(column) => "{column + 1}"
  }
}

pub fn Line.describe(self) -> Text {
  if self is :row(_) { "row {@label()}" } else { "column {@label()}" }
}
