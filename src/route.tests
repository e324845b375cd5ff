import ./samples { route_of, site_of, yard }

const drain = 0
const steel = 1
const tower = 2
const goods = 3

test "the causes are the jobs on the route, in the order that they're met" {
  route = route_of(yard(), "sseeeennwww")
  expect route.causes(yard(), 2).is_empty()
  expect route.causes(yard(), 3) == [drain]
  expect route.causes(yard(), 5) == [steel, drain]
}

test "stairs in the way break only a cart's route" {
  expect route_of(yard(), "eeees").causes(yard(), 0).is_empty()
  expect route_of(yard(), "eeees", has_cart: true).causes(yard(), 0) == [tower]
}

test "a hoist is the cause before it's in and after it's gone" {
  expect route_of(yard(), "eeeu").causes(yard(), each(1, 8)) == [goods]
}

test "a hoist that has gone isn't a cause while another stands in its place" {
  site = site_of("floor A\nG\nfloor B\n.", ["Old,hoist,0,2,A..B,1,1", "New,hoist,4,5,A..B,1,1"])
  route = route_of(site, "u")
  expect route.causes(site, each(2, 4)).is_empty()
  expect route.causes(site, 3) == [0, 1]
}

test "a route doesn't fit if no date could open it" {
  expect route_of(yard(), "eeeesu").fit(yard()) is :whole
  expect route_of(yard(), "eeeesu", has_cart: true).fit(yard()) is :way_lost
  expect route_of(yard(), "eu").fit(yard()) is :way_lost
  expect route_of(yard(), each("es", "w")).fit(yard()) is :end_lost
  late = Route { crew: "Late", has_cart: false, path: [samples.spot(2, 1)] }
  expect late.fit(yard()) is :end_lost
}
