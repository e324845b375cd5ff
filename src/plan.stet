// The floor grids: the part of the site that doesn't change with the date.
import unicode
import ./grid { Grid, Spot }
import ./mistake { Mistake }

pub type Tile = ground | wall | air

pub type Plan {
  pub readonly floor_names: List<Text>,
  pub readonly tiles: Grid<Tile>,
  pub readonly gate: Spot,
}
  claim @tiles.get(@gate) is some(:ground)

pub fn Plan.is_ground(self, spot: Spot) -> Bool { @tiles.get(spot) is some(:ground) }

// Returns the number of columns and of rows that it takes to hold every floor.
pub fn Plan.extent(self) -> (Int, Int) {
  var columns = 0, rows = 0
  for floor in @tiles.floors {
    rows = max(rows, floor.size)
    for row in floor { columns = max(columns, row.size) }
  }

  (columns, rows)
}

pub fn Plan.find_floor(self, name: Str) -> Size? { find_name(@floor_names, name) }

// Says whether the floor has the same name here as in another list of floors.
pub fn Plan.is_named_as_in(self, names: [Text], floor: Int) -> Bool {
  @floor_names.get(floor).map(name => unicode.name_key(name))
    == names.get(floor).map(name => unicode.name_key(name))
}

fn find_name(names: [Text], name: Str) -> Size? {
  names.find_where(known => unicode.name_key(known) == unicode.name_key(name))
}

// Reads the text of floors.txt.
pub fn Plan.parse(text: Str) -> Plan {
  var floor_names = List<Text>(), floors = List<List<List<Tile>>>(), gate: Spot? = none
  for index, whole_line in text.trim_prefix("\u{feff}").lines() {
    line = whole_line.trim_end()
    line_number = index + 1
    if line.starts_with("//") { continue }
    if line.strip_prefix("floor ") is some(name) {
      floor_names.push(new_floor_name(name.trim(), floor_names, line_number))
      floors.push([])
    } else if not floors.is_empty() {
      // A blank line is a row of open air, so that the rows of each floor line up as they look.
      floor = floors.size - 1
      row = floors[floor].size
      floors[floor].push(parse_row(line, line_number))
      for column, symbol in line.bytes {
        if symbol != 'G' { continue }
        if gate is not none { fail Mistake.at(line_number, "there's a second gate") }
        gate = Spot { floor, row, column }
      }
    } else if not line.is_empty() {
      fail Mistake.at(line_number, "expected a heading such as `floor Ground`")
    }
  }

  for edit rows in floors {
    while rows.last() is some([]) { _ = rows.pop() }
  }

  Plan {
    floor_names,
    tiles: Grid { floors },
    gate: gate else fail Mistake { message: "there's no gate; mark one square with G" },
  }
}

fn new_floor_name(name: Str, earlier: [Text], line_number: Int) -> Text {
  if not mistake.is_name(name) or name.contains("..") {
    fail Mistake.at(line_number, "a floor's name can't have `..` or control characters in it")
  }

  if find_name(earlier, name) is not none {
    fail Mistake.at(line_number, "there's already a floor called {name}")
  }

  name
}

fn parse_row(line: Str, line_number: Int) -> List<Tile> {
  claim if succeeds {
    result.size == line.size and every column, symbol in line.bytes {
      (result[column] is :ground) == (symbol is '.' | 'G')
    }
  }

  var row = List<Tile>()
  for symbol in line.bytes {
    row.push(match symbol {
      '.' | 'G' => :ground
      '#' => :wall
      ' ' => :air
      else => fail Mistake.at(line_number, "column {row.size + 1} isn't `.`, `#`, `G` or a space")
    })
  }

  row
}
