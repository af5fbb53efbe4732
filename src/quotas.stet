// What one sender may store. The library only counts uploads, and a reoffer makes none, so this
// counts each revision as if it had its own.
import error
import server/attachments
import server/saved_state { Tx }
import ./access
import ./names { FileId }
import ./state { all_channels, State }

pub const limits = attachments.Options {
  max_bytes_per_owner: 1 << 40,
  max_files_per_owner: 1_000_000,
}

data Usage { revisions: Int, reoffered_bytes: Int }

// Fails if the revision that this change has added takes its sender past the quota. The library's
// total doesn't have the `uploaded` bytes of this change yet.
pub fn check(state: State, tx: Tx, uploaded: Int, quota: attachments.Options = limits) {
  bytes_left = quota.max_bytes_per_owner - tx.files.bytes_used_by(tx.user_id) - uploaded

  // A sender may have many channels, so they're only added up near a limit.
  most = usage_of_all(state)
  if most.revisions <= quota.max_files_per_owner and most.reoffered_bytes <= bytes_left { return }

  own = usage_of_sender(state, tx)
  if own.reoffered_bytes > bytes_left {
    fail error.forbidden("that would go over your quota of bytes", code: "over_quota")
  }

  if own.revisions > quota.max_files_per_owner {
    fail error.new(507, "a sender has used its quota of revisions", code: "too_many_files")
  }
}

fn usage_of_all(state: State) -> Usage { usage_in(state, all_channels, state.files.size()) }

fn usage_of_sender(state: State, tx: Tx) -> Usage {
  var total = Usage { revisions: 0, reoffered_bytes: 0 }
  for channel in state.channels.all_with_key(it => it.user, tx.user_id).keys() {
    if access.part_of_author(state, tx, channel) is not some(:sender) { continue }
    (first, last) = (FileId { channel, number: 1 }, FileId { channel, number: Int.max_value() })
    usage = usage_in(state, channel, state.files.all().from(first).through(last).count())
    total.revisions += usage.revisions
    total.reoffered_bytes += usage.reoffered_bytes
  }

  total
}

fn usage_in(state: State, channel: Text, file_count: Int) -> Usage {
  Usage {
    revisions: file_count + state.files.sum_by(it => it.later_revisions, channel),
    reoffered_bytes: state.files.sum_by(it => it.reoffered_bytes, channel),
  }
}
