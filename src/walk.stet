// The worker's walk from the gate. Each step may be taken on a different date.
import ./grid { Direction, Spot }
import ./job { Day }
import ./rules
import ./site { Site }

pub data Step { start: Spot, end: Spot, day: Day }

pub type Walk {
  pub readonly gate: Spot,
  pub readonly steps: List<Step> = [],
  pub readonly has_cart: Bool = false,
}
  // Each step starts where the one before it ended.
  claim every i, step in @steps {
    step.start == if i == 0 { @gate } else { @steps[i - 1].end }
  }

// He set out from the site's gate, and each step was open on its day, to the load that he has now.
pub spec fn is_on_site(site: Site, walk: Walk) -> Bool {
  walk.gate == site.plan.gate and every step in walk.steps {
    rules.may_step(site.plan, site.jobs, step.day, walk.has_cart, step.start, step.end)
  }
}

// The path is the gate, and then the end of each step.
pub spec fn is_path_of(walk: Walk, path: [Spot]) -> Bool {
  path.size == walk.steps.size + 1
    and path[0] == walk.gate
    and every i, step in walk.steps { path[i] == step.start and path[i + 1] == step.end }
}

pub fn Walk.new(gate: Spot) -> Walk { Walk { gate } }

pub fn Walk.position(self) -> Spot { @steps.last()?.end else @gate }

// Returns every square that he has stood on, in order, beginning with the gate.
pub fn Walk.path(self) -> List<Spot> {
  claim is_path_of(self, result) and result.last() == @position()

  [@gate] + @steps.map(step => step.end)
}

// Returns false, and leaves him where he is, if the way is shut.
pub fn Walk.step(edit self, site: Site, day: Day, direction: Direction) -> Bool {
  spec origin = (old self).position()
  spec target = origin.after(direction)
  claim result == rules.may_step(site.plan, site.jobs, day, @has_cart, origin, target)
  claim if result { @position() == target } else { self == old self }
  claim if result {
    @steps == old @steps + [Step { start: origin, end: target, day }]
  }

  claim @has_cart == old @has_cart and @gate == old @gate

  start = @position()
  end = start.after(direction)
  if not site.can_step(day, @has_cart, start, end) { return false }
  @steps.push(Step { start, end, day })
  true
}

// Returns false if there's no step to take back.
pub fn Walk.undo_step(edit self) -> Bool {
  claim result == not (old @steps).is_empty()
  claim @steps == (old @steps)[..max((old @steps).size - 1, 0)]
  claim if (old @steps).last() is some(undone) { @position() == undone.start }
  claim @has_cart == old @has_cart and @gate == old @gate

  @steps.pop() is not none
}

pub fn Walk.restart(edit self) {
  claim @steps.is_empty() and @has_cart == old @has_cart and @gate == old @gate

  @steps.clear()
}

// He can take the cart at any point, as long as he could have pushed it all the way here.
pub fn Walk.take_cart(edit self, site: Site) -> Bool {
  claim result == every step in @steps {
    rules.may_step(site.plan, site.jobs, step.day, true, step.start, step.end)
  }

  claim @has_cart == (result or old @has_cart) and @steps == old @steps and @gate == old @gate

  if not @steps.all(step => site.can_step(step.day, true, step.start, step.end)) { return false }
  @has_cart = true
  true
}

pub fn Walk.leave_cart(edit self) {
  claim not @has_cart and @steps == old @steps and @gate == old @gate

  @has_cart = false
}
