// The stored data, and the rules that every change to it has to keep.
import error
import server/saved_state { Tx }
import server/store
import ./access
import ./circles
import ./names { FileId, Name, Number }
import ./stored_files { File }
import ./turns

// A company or a bank.
pub data Party { added_at: Moment }

// One of a party's API keys. Only its hash is kept.
pub data ApiKey { hash: Text, issued_at: Moment }

pub data KeyIndexes { hash: store.Index<Text> }

pub KeyIndexes is store.Indexes<(Name, Text), ApiKey> {
  fn add_keys(edit self, _id: (Name, Text), key: ApiKey) { @hash.add_unique(key.hash) }
}

// A one-way line from one party to another. `first_gap` is the lowest number that has no file.
pub data Channel { sender: Name, receiver: Name, first_gap: Number = 1 }

pub data ChannelIndexes { user: store.Index<Text> }

pub ChannelIndexes is store.Indexes<Name, Channel> {
  fn add_keys(edit self, _name: Name, channel: Channel) {
    @user.add(access.user_id_of(channel.sender))
    @user.add(access.user_id_of(channel.receiver))
  }
}

// The first three find files by their channel, so that no request walks a channel's whole past.
// `dependent` has those that are waiting and have prerequisites, by their number too.
pub data FileIndexes {
  pending: store.Index<Name>,
  out: store.Index<Name>,
  dependent: store.Index<(Text, Int)>,
  expires: store.Due,
  // These are totals for quotas.stet, by channel and for `all_channels`.
  later_revisions: store.Index<Text>,
  reoffered_bytes: store.Index<Text>,
}

pub const all_channels = ""  // No channel has this name.

pub FileIndexes is store.Indexes<FileId, File> {
  fn add_keys(edit self, id: FileId, file: File) {
    // The search for a circle relies on this.
    claim if file.is_waiting() and file.prerequisites.size > 0 {
      @dependent.has((id.channel, id.number))
    }

    claim every key: (Text, Int) {
      if @dependent.has(key) and not (old @dependent).has(key) {
        file.is_waiting() and key == (id.channel, id.number)
      }
    }

    if not file.is_settled() { @pending.add(id.channel) }
    if file.is_out() { @out.add_unique(id.channel) }
    if file.is_waiting() and not file.prerequisites.is_empty() {
      @dependent.add((id.channel, id.number))
    }

    @expires.add(file.latest().expires_at()?.round_down(1ms))  // as in `has_passed`
    add_to_totals(edit @later_revisions, id.channel, file.revisions.size - 1)
    add_to_totals(edit @reoffered_bytes, id.channel, file.reoffered_bytes())
  }
}

// Most files add nothing, and then take no memory in the index.
fn add_to_totals(edit totals: store.Index<Text>, channel: Text, amount: Size) {
  if amount == 0 { return }
  totals.add_amount(channel, amount)
  totals.add_amount(all_channels, amount)
}

// A revision in the list of cut-offs, by its cut-off, channel, number and revision. `users` are the
// parties who may see it.
pub type ListingKey = (Moment, Name, Number, Number)
pub data Listing { users: List<Text> }

pub data ListingIndexes { user: store.Index<Text> }

pub ListingIndexes is store.Indexes<ListingKey, Listing> {
  fn add_keys(edit self, _key: ListingKey, listing: Listing) {
    for user in listing.users { @user.add(user) }
  }
}

pub type State {
  pub parties: store.Table<Name, Party> = store.Table(),
  // By party and the key's id.
  pub keys: store.Table<(Name, Text), ApiKey, store.InMemory, KeyIndexes> = store.Table(),
  pub channels: store.Table<Name, Channel, store.InMemory, ChannelIndexes> = store.Table(),
  pub files: store.Table<FileId, File, store.InMemory, FileIndexes> = store.Table(),
  pub cutoffs: store.Table<ListingKey, Listing, store.InMemory, ListingIndexes> = store.Table(),
}

pub State is store.Tables

pub const database = saved_state.Database<State>.new()

pub fn State.key_holder(self, hash: Text) -> Name? {
  ((party, _), _) = try @keys.find(it => it.hash, hash)
  party
}

// These two are for a row that's known to exist. No channel or file is ever removed.
pub fn State.stored_channel(self, name: Name) -> Channel {
  @channels.get(name) else panic("the channel is gone")
}

pub fn State.stored_file(self, id: FileId) -> File { @files.get(id) else panic("the file is gone") }

// Each channel's `first_gap` is what it says it is. Nothing tests that as the server runs, but a
// new State has it, and `rules` proves that every change keeps it.
pub spec fn State.has_true_gaps(self) -> Bool {
  every id: FileId {
    if @channels.row(id.channel) is some(channel) {
      (if id.number < channel.first_gap { @files.row(id) is not none })
        and (if id.number == channel.first_gap { @files.row(id) is none })
    } else {
      @files.row(id) is none
    }
  }
}

pub proof fn new_state_has_true_gaps() { claim State {}.has_true_gaps() }

pub State is saved_state.Stored {
  keeps_files = true

  // A key may be revoked while a request that used it is still running.
  fn check_caller(self, user: saved_state.AppUser, _now: Moment) {
    hash = user.key_hash else return
    if @key_holder(hash) is none { fail error.new(401, code: "key_revoked") }
  }

  fn rules(before: State, after: State, edit tx: Tx) {
    // The list of cut-offs only finds revisions, so no rule depends on it.
    State { parties, keys, channels, files, cutoffs: _ } = after

    is_set_up_by_operators = access.is_operator(tx.role)
      or (parties.all_changes(before.parties, (_, _, _) => false)
        and keys.all_changes(before.keys, (_, _, _) => false)
        and channels.all_changes(before.channels, (_, was, _) => was is not none))
    kept_set_up =
      tx.keeps_rule("only operators set up parties, keys and channels", is_set_up_by_operators)
    proved require kept_set_up

    ends_are_fixed = channels.all_changes(before.channels, (_, was, now) => {
      was is none or (now?.sender == was?.sender and now?.receiver == was?.receiver)
    })

    kept_ends = tx.keeps_rule("a channel keeps its sender and its receiver", ends_are_fixed)
    proved require kept_ends

    ends_differ = channels.all_changes(before.channels, (_, was, now) => {
      was is not none or now?.sender != now?.receiver
    })

    kept_ends_apart = tx.keeps_rule("nobody sends to itself", ends_differ)
    proved require kept_ends_apart

    moves_are_allowed = files.all_changes(before.files, (id, was, now) => {
      file = now else return false
      stored_files.may_change(was, file, access.part_of_author(before, tx, id.channel), tx.now)
    })

    kept_moves = tx.keeps_rule("a file expires, or changes as its ends may", moves_are_allowed)
    proved require kept_moves

    waits_are_own = files.all_changes(before.files, (_, was, now) => {
      (none, some(file)) = (was, now) else return true
      file.prerequisites.all(
        needed => access.part_of_author(before, tx, needed.channel) is not none
      )
    })

    kept_waits = tx.keeps_rule("a file waits only in its sender's channels", waits_are_own)
    proved require kept_waits

    in_turn = files.all_changes(before.files, (id, was, now) => {
      (some(earlier), some(file)) = (was, now) else return true
      not stored_files.is_pickup(earlier, file) or turns.may_go(before, after, id)
    })

    kept_turns = tx.keeps_rule("a file goes out only in its turn", in_turn)
    proved require kept_turns

    if not tx.skips_proof {
      proved require if before.has_true_gaps() { after.has_true_gaps() }

      // Files never wait for each other in a circle.
      proved require if circles.has_no_circle(before.files) { circles.has_no_circle(files) }
    }
  }
}
