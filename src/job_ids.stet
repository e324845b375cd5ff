// Lists of jobs, in which each is named once.
import ./site { JobId }

// Adds those that aren't there yet, in order.
pub fn add_new(edit known: List<JobId>, ids: [JobId]) {
  claim every id: JobId { known.has(id) == ((old known).has(id) or ids.has(id)) }

  for id in ids { known.push_unique(id) }
}
