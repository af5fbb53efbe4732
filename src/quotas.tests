import server/attachments { fake_file }
import ./mailbox
import ./state { Channel }

const now = Moment.epoch()

// Each channel has a file of five bytes that was reoffered twice, and paylo sends on two of them.
fn with_reoffers() -> State {
  var state = State {}
  state.channels.insert("payouts", Channel { sender: "paylo", receiver: "bank" })
  state.channels.insert("fees", Channel { sender: "paylo", receiver: "bank" })
  state.channels.insert("statements", Channel { sender: "bank", receiver: "paylo" })
  for channel in state.channels.all().keys() {
    id = FileId { channel, number: 1 }
    _ = mailbox.deposit(edit state, id, fake_file("12345"), [], now)
    for revision in 1..=2 {
      mailbox.act(edit state, id, revision, :recall, none, now)
      _ = mailbox.reoffer(edit state, id, revision, "again", now)
    }
  }

  state
}

test "a reoffer counts as a revision and as its bytes, against its own sender alone" {
  (state, tx) = (with_reoffers(), saved_state.fake_tx("party:paylo", now))
  exact = attachments.Options { max_bytes_per_owner: 20, max_files_per_owner: 6 }
  expect check(state, tx, 0, exact) succeeds
  expect check(state, tx, 1, exact) fails error.Error { status: 403, .. }
  expect check(state, tx, 0, attachments.Options { max_bytes_per_owner: 19 }) fails error.Error {
    status: 403,
    ..,
  }

  expect check(state, tx, 0, attachments.Options { max_files_per_owner: 5 }) fails error.Error {
    status: 507,
    ..,
  }
}
