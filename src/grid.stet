// Squares of the site, and a table with a value for each.

// One square. All three count from 0, and row 0 is the northernmost.
pub data Spot { floor: Int, row: Int, column: Int }

// Floors and rows may differ in size.
pub data Grid<T> { floors: List<List<List<T>>> }

pub fn Grid.get(self, spot: Spot) -> read T? {
  rows = try @floors.get(spot.floor)
  row = try rows.get(spot.row)
  row.get(spot.column)
}
