// Keeps memory back for recalls and answers. The store refuses other changes from 75% of the limit,
// and those from 77%. But saving many expiries can take more than that, so new revisions stop
// sooner.
import error
import runtime
import server/http { Response }

const percent_for_revisions = 71

// A change can't ask about memory, so this is measured before it.
pub type Room { is_full: Bool }

pub fn Room.measure() -> Room {
  is_full = runtime.read(:memory_long_lived) is some(used)
    and runtime.read(:memory_limit) is some(limit)
    and used >= limit / 100 * percent_for_revisions
  Room { is_full }
}

// Fails the change if it has added a revision that there's no room for. A resend adds none.
pub fn Room.admit(self, take reply: Response) -> Response {
  if @is_full and reply.status == 201 { fail error.new(507, "memory is full", code: "memory") }
  reply
}
