// Scrolling, for the map, the chart and the list of crews.

// Returns the start and the end of the part of `0..size` that fits in `room`, around `center`.
pub fn visible(center: Int, size: Int, room: Int) -> (Int, Int) {
  start = max(0, min(center - room / 2, size - room))
  (start, min(size, start + room))
}
