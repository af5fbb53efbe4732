// A change holds up every other writer, and one that runs out of CPU time can never be made. A test
// counts that time in steps, so these come out the same on any machine.
import tasks
import server/attachments { fake_file }
import ./mailbox
import ./names { FileId, Name, Number }
import ./revisions { Action }
import ./state { Channel, State }

const now = Moment.epoch()

fn id(channel: Name, number: Number) -> FileId { FileId { channel, number } }

fn with_channels() -> State {
  var state = State {}
  for name in ["backlog", "needed", "new"] {
    state.channels.insert(name, Channel { sender: "paylo", receiver: "bank" })
  }

  state
}

fn deposit(edit state: State, file: FileId, after: [FileId] = []) {
  _ = mailbox.deposit(edit state, file, fake_file("1"), after, now)
}

fn correct(edit state: State, file: FileId, revision: Number) {
  _ = mailbox.correct(edit state, file, revision, fake_file("{revision}"), now)
}

fn within_cpu(limit: Duration, state: State, change: fn(edit State)) -> State {
  tasks.isolated(limits: tasks.Limits { cpu: :total(limit) }, () => {
    var changed = copy state
    change(edit changed)
    changed
  })
}

// The largest backlog is 50 times this one, and a request gets 250 ms.
test "a gap can be closed in front of a long backlog" {
  var state = with_channels()
  for number in 2..=20_000 { deposit(edit state, id("backlog", number)) }
  closed = within_cpu(2ms, state, changed => deposit(edit changed, id("backlog", 1)))
  expect closed.stored_channel("backlog").first_gap == 20_001
}

test "no change walks its channel's backlog, wherever the gap is" {
  var state = with_channels()
  for number in 1..=20_000 { deposit(edit state, id("backlog", number)) }
  for missing in [1, 2, 999, 1_000, 1_001, 10_000, 19_999, 20_000] {
    var gapped = copy state
    gapped.files.remove(id("backlog", missing))
    gapped.channels.put("backlog", Channel {
      sender: "paylo",
      receiver: "bank",
      first_gap: missing,
    })

    gapped = within_cpu(2ms, gapped, changed => deposit(edit changed, id("backlog", 20_001)))
    gapped = within_cpu(2ms, gapped, changed => deposit(edit changed, id("backlog", missing)))
    expect gapped.stored_channel("backlog").first_gap == 20_002
    _ = within_cpu(2ms, gapped, changed => {
      expect mailbox.pick_up(edit changed, "backlog", now)?.id == id("backlog", 1)
      mailbox.act(edit changed, id("backlog", 1), 1, :accept, none, now)
      mailbox.act(edit changed, id("backlog", 20_000), 1, :recall, none, now)
      for number in [1, 20_000, 20_001] { correct(edit changed, id("backlog", number), 2) }
    })
  }
}

// A thousand files in "backlog" wait for the same 32, which have 100 revisions each.
fn with_large_prerequisites(settle: fn(edit State, FileId)) -> State {
  var state = with_channels()
  needed = List.filled_by(32, at => id("needed", at + 1))
  for file in needed {
    deposit(edit state, file)
    for revision in 2..=100 { correct(edit state, file, revision) }
    settle(edit state, file)
  }

  for number in 1..=1_000 { deposit(edit state, id("backlog", number), needed) }

  state
}

fn answer(edit state: State, file: FileId, action: Action) {
  expect mailbox.pick_up(edit state, file.channel, now)?.id == file
  mailbox.act(edit state, file, 100, action, none, now)
}

test "a file can wait behind a thousand others whose prerequisites are large" {
  state = with_large_prerequisites((changed, file) => answer(edit changed, file, :accept))
  after = [id("backlog", 1_000)]
  expect within_cpu(10ms, state, changed => deposit(edit changed, id("new", 1), after)) succeeds
}

test "no search pays again for a file that many wait for, however that file stands" {
  action: Action? = each(none, :recall, :reject, :accept)
  state = with_large_prerequisites((changed, file) => match action {
    none => {}
    some(:recall) => mailbox.act(edit changed, file, 100, :recall, none, now)
    some(other) => answer(edit changed, file, other)
  })

  after = List.filled_by(32, at => id("backlog", 1_000 - at))
  for file in [id("new", 1), id("backlog", 1_001)] {
    var next = within_cpu(10ms, state, changed => deposit(edit changed, file, after))
    next = within_cpu(10ms, next, changed => correct(edit changed, file, 2))
    mailbox.act(edit next, file, 2, :recall, none, now)
    expect within_cpu(10ms, next, changed => correct(edit changed, file, 3)) succeeds
  }
}
