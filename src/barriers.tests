import ./job { Day }
import ./samples { site_of, spot, yard }
import ./site { Site }

fn names(site: Site, day: Day, has_cart: Bool, work: Spot, causes: [JobId] = []) -> List<Text> {
  find(Reach.new(site, day, has_cart), work, causes).map(id => site.jobs[id].name).sorted()
}

test "the job on each way round is named" {
  expect names(yard(), 5, false, spot(4, 1)) == ["Drain", "Steel"]
  expect names(yard(), 3, true, spot(4, 1)) == ["Drain", "Tower"]
}

test "a hoist that isn't there is named, and stairs that a cart couldn't use aren't" {
  expect names(yard(), 1, true, spot(1, 1, floor: 1)) == ["Goods"]
}

test "a closure that isn't on the way to the work isn't named" {
  site = site_of("floor A\n..G..", ["West,trench,0,0,A,2,1", "East,trench,0,0,A,4,1"])
  expect names(site, 0, false, spot(5, 1)) == ["East"]
}

test "a way that one of the route's own blockers breaks needs no other" {
  site = site_of("floor A\nG..\n...", ["Steel,crane,0,0,A,3,1", "Drain,trench,0,0,A,3,2"])
  expect names(site, 0, false, spot(3, 1), causes: [0]) == ["Steel"]
  expect names(yard(), 5, false, spot(4, 1), causes: [0]) == ["Drain", "Steel"]
}

test "when the gate is closed, nothing else matters" {
  site = site_of("floor A\nG..", ["Gate,trench,0,0,A,1,1", "East,trench,0,0,A,2,1"])
  expect names(site, 0, false, spot(3, 1)) == ["Gate"]
}
