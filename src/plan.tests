fn refusal(text: Str) -> Text {
  _ = Plan.parse(text) catch e { return e.message }
  "accepted"
}

test "floors are read from the lowest up, and a blank line is a row of open air" {
  plan = Plan.parse("\u{feff}// Yard\n\nfloor Ground\r\n#.\r\n G \n\nfloor Roof\n\n.\n")
  expect plan.floor_names == ["Ground", "Roof"]
  expect plan.tiles.floors == [[[:wall, :ground], [:air, :ground]], [[], [:ground]]]
  expect plan.gate == Spot { floor: 0, row: 1, column: 1 }
  expect plan.find_floor("roof") == 1 and plan.find_floor("Attic") is none
}

test "walls, air and squares off the plan aren't ground" {
  plan = Plan.parse("floor Ground\nG# .")
  expect [-1, 0, 1, 2, 3, 4].filter(column => plan.is_ground(Spot { floor: 0, row: 0, column }))
    == [0, 3]
}

test "a mistake is refused, with its line" {
  expect refusal("") == "there's no gate; mark one square with G"
  expect refusal("G.") == "line 1: expected a heading such as `floor Ground`"
  expect refusal("floor A\nG.G") == "line 2: there's a second gate"
  expect refusal("floor A\nG\t.") == "line 2: column 2 isn't `.`, `#`, `G` or a space"
  expect refusal("floor A\nG\nfloor a") == "line 3: there's already a floor called a"
  expect refusal(each("floor 1..2", "floor \x1b[2J"))
    == "line 1: a floor's name can't have `..` or control characters in it"
}

test "any text is refused, or has its gate on the ground" (text: Text) {
  plan = Plan.parse("floor A\n{text}\n.G") catch Mistake(_) { return }
  expect plan.is_ground(plan.gate)
}
