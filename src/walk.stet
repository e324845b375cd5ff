// The worker's walk from the gate. Each step may be taken on a different date.
import ./grid { Move, Spot }
import ./job { Day }
import ./rules
import ./site { Site }

pub data Step { start: Spot, end: Spot, day: Day }

pub type Walk {
  pub readonly gate: Spot,
  pub readonly steps: List<Step> = [],
  pub readonly has_cart: Bool = false,
}

pub fn Walk.new(gate: Spot) -> Walk { Walk { gate } }

pub fn Walk.position(self) -> Spot { @steps.last()?.end else @gate }

// Returns every square that he has stood on, in order, beginning with the gate.
pub fn Walk.path(self) -> List<Spot> { [@gate] + @steps.map(step => step.end) }

// Returns false, and leaves him where he is, if the way is shut.
pub fn Walk.step(edit self, site: Site, day: Day, move: Move) -> Bool {
  spec target = (old self).position().after(move)
  claim result
    == rules.may_step(site.plan, site.jobs, day, @has_cart, (old self).position(), target)
  claim if result { @position() == target } else { self == old self }
  claim @has_cart == old @has_cart

  start = @position()
  end = start.after(move)
  if not site.can_step(day, @has_cart, start, end) { return false }
  @steps.push(Step { start, end, day })
  true
}

// Returns false if there's no step to take back.
pub fn Walk.undo_step(edit self) -> Bool { @steps.pop() is not none }

pub fn Walk.restart(edit self) { @steps.clear() }

// He can take the cart at any point, as long as he could have pushed it all the way here.
pub fn Walk.take_cart(edit self, site: Site) -> Bool {
  claim result == every step in @steps {
    rules.may_step(site.plan, site.jobs, step.day, true, step.start, step.end)
  }

  claim @has_cart == (result or old @has_cart) and @steps == old @steps

  if not @steps.all(step => site.can_step(step.day, true, step.start, step.end)) { return false }
  @has_cart = true
  true
}

pub fn Walk.leave_cart(edit self) { @has_cart = false }
