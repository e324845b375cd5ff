// The worker and his walk.
part of app

pub fn App.step_worker(edit self, direction: Direction) {
  spec origin = (old @walk).position()
  spec target = origin.after(direction)
  claim if rules.may_step(@site.plan, @site.jobs, @day, @walk.has_cart, origin, target) {
    @walk.steps == old @walk.steps + [Step { start: origin, end: target, day: @day }]
  } else {
    @walk == old @walk
  }

  if not @walk.step(@site.value, @day, direction) { @notice = @why_not(direction) }
  @camera = @walk.position()
}

fn App.why_not(self, direction: Direction) -> Text {
  here = @walk.position()
  there = here.after(direction)
  if @site.could_step(@walk.has_cart, here, there) {
    obstacles = @site.obstacles(@day, @walk.has_cart, here, there)
    return "Blocked by {wording.causes(@site.value, @day, @day, obstacles)}."
  }

  if direction.floors == 0 {
    "There's no way through there."
  } else if @walk.has_cart {
    "No hoist goes {direction.name} from here."
  } else {
    "No stairs or hoist go {direction.name} from here."
  }
}

pub fn App.undo_step(edit self) {
  if not @walk.undo_step() { @notice = "There's no step to take back." }
  @camera = @walk.position()
}

pub fn App.restart_walk(edit self) {
  @walk.restart()
  @camera = @walk.position()
}

pub fn App.toggle_cart(edit self) {
  if @walk.has_cart { return @walk.leave_cart() }
  if not @walk.take_cart(@site.value) {
    @notice = "This walk went over stairs, so it can't be done with a cart."
  }
}

// Says what has closed around the worker since he got here, if anything has.
pub fn App.danger(self) -> Text? {
  claim (result is none)
    == rules.may_stand(@site.plan, @site.jobs, @day, @walk.has_cart, @walk.position())

  here = @walk.position()
  obstacles = @site.obstacles(@day, @walk.has_cart, here, here)
  if obstacles.is_empty() { return none }
  "He's standing in {wording.causes(@site.value, @day, @day, obstacles)}."
}
