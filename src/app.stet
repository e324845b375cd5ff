// The state of the interface, and what the user can do to it. It knows nothing of the screen.
import ./grid { Spot }
import ./plan { Plan }

// The state is copied at each key, so its large parts are frozen.
pub data App {
  plan: Frozen<Plan>,
  camera: Spot,  // The map shows this square's floor, and is scrolled to it.
}

pub fn App.new(take plan: Plan) -> App { App { camera: plan.gate, plan: Frozen.of(plan) } }

// Moves the camera, which stops at the edges of the plan.
pub fn App.pan(edit self, floors: Int = 0, rows: Int = 0, columns: Int = 0) {
  (column_count, row_count) = @plan.extent()
  @camera = Spot {
    floor: (@camera.floor + floors).clamp(0, @plan.floor_names.size - 1),
    row: (@camera.row + rows).clamp(0, row_count - 1),
    column: (@camera.column + columns).clamp(0, column_count - 1),
  }
}
