// How memory is shared out as it fills, so that recalls, answers and expiries can still be saved.
import runtime

// The store refuses most changes from 75% of the limit, and those three from 77%. But saving many
// expiries can take more than the difference, so new revisions stop sooner.
const percent_for_revisions = 71

pub fn is_full_for_revisions() -> Bool {
  runtime.read(:memory_long_lived) is some(used)
    and runtime.read(:memory_limit) is some(limit)
    and used >= limit / 100 * percent_for_revisions
}

const largest_batch = 500  // Other writers wait for a batch.

// Returns how many revisions a batch of expiries may write. A change writes the whole of each file,
// and once memory is full, it gets about a hundredth of the limit. One revision for each MiB fits
// in that, with prerequisites.
pub fn expiry_batch_size() -> Int {
  limit = runtime.read(:memory_limit) else return largest_batch
  min(limit >> 20, largest_batch)
}
