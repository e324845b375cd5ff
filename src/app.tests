// These tests draw no screen, so they can try many more moves than those that do.
import random
import system { FakeDisk }
import ./disk { app_on, put_on_disk }
import ./generators
import ./model
import ./samples

with Fs, Disk, FileInfo, FileControl = FakeDisk.new()

// Most are for one day of the week, and start close together, so that a move takes one past
// another. Some overlap, as in a hand-edited file.
fn crowded_routes(edit rng: random.Rng) -> List<Route> {
  List.filled_by(2 + rng.below(5), at => {
    first = rng.below(12)
    shift = if rng.below(5) == 0 {
      generators.random_shift(edit rng)
    } else {
      model.Shift { first, last: first + 6 + rng.below(9), weekdays: [at] }
    }

    samples.pavers("e", shift.typed(), crew: ["Pavers", "PAVERS", "Tilers"][rng.below(3)])
  })
}

// Returns false if the press was refused.
fn App.press(edit self, offset: Offset) -> Bool {
  @notice.clear()
  @move_dates(".", offset)
  @notice.starts_with("Moved ")
}

test "a < and a > that both succeed leave every route as it was, in either order" (seed: Int) {
  var rng = random.new(seed)
  put_on_disk(crowded_routes(edit rng))
  var app = app_on(samples.paving())
  for _ in 0..4 {
    // She may come to them from another route, or from another move.
    (there, back) = [(Offset.earlier, Offset.later), (:later, :earlier)][rng.below(2)]
    if rng.below(3) > 0 { app.select_next_route(1) } else { _ = app.press(back) }
    before = folder.load_routes(".")
    if app.press(there) and app.press(back) { expect folder.load_routes(".") == before }
  }
}
