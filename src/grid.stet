// Squares of the site, and a table with a value for each.
import json { Json }

// One square. All three count from 0, and row 0 is the northernmost.
pub data Spot { floor: Int, row: Int, column: Int }

pub Spot is Json

pub table Direction | floors: Int | rows: Int | columns: Int {
  north             | 0           | -1        | 0
  east              | 0           | 0         | 1
  south             | 0           | 1         | 0
  west              | 0           | 0         | -1
  up                | 1           | 0         | 0
  down              | -1          | 0         | 0
}

pub fn Spot.after(self, direction: Direction) -> Spot {
  Spot {
    floor: @floor + direction.floors,
    row: @row + direction.rows,
    column: @column + direction.columns,
  }
}

pub fn Spot.neighbors(self) -> [Spot; 6] {
  [@after(:north), @after(:east), @after(:south), @after(:west), @after(:up), @after(:down)]
}

// Says whether the squares share a side, or one is straight above the other on the next floor.
pub fn Spot.touches(self, other: Spot) -> Bool {
  gap(@floor, other.floor) + gap(@row, other.row) + gap(@column, other.column) == 1
}

fn gap(a: Int, b: Int) -> i128 { (i128(a) - i128(b)).abs() }

// Floors and rows may differ in size.
pub data Grid<T> { floors: List<List<List<T>>> }

pub fn Grid.get(self, spot: Spot) -> read T? {
  rows = try @floors.get(spot.floor)
  row = try rows.get(spot.row)
  row.get(spot.column)
}

pub fn Grid.map<T, U: Owned>(self, convert: fn(Spot, T) -> U) -> Grid<U> {
  Grid {
    floors: List.filled_by(@floors.size, floor => {
      List.filled_by(@floors[floor].size, row => {
        values = @floors[floor][row]
        List.filled_by(values.size, column => convert(Spot { floor, row, column }, values[column]))
      })
    }),
  }
}

pub fn Grid.put(edit self, spot: Spot, take value: T) {
  require @get(spot) is not none

  @floors[spot.floor][spot.row][spot.column] = value
}
