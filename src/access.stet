// Who may do what. Operators are the operations staff, whose tokens are in a setting. Parties are
// the company and its banks, who sign in with keys that operators issue.
import codec
import error
import server/attachments
import server/auth
import server/config
import server/http
import server/saved_state { Tx }
import server/store { ByIndex, InMemory, Iter, Page, SavedKey }
import ./admission { Prerequisites }
import ./explanations { Explanation }
import ./names { FileId, Name, Number }
import ./paging { Paging }
import ./revisions { Status }
import ./state { Channel, database, State }

const party_role = 0
pub const operator_role = 1

pub fn is_operator(role: Int) -> Bool { role >= operator_role }

// The id that a party signs in with. The prefix keeps it apart from an operator of the same name.
pub fn user_id_of(party: Str) -> Text { "party:{party}" }

pub fn sign_in(operators: config.Tokens, request: http.SignInRequest) -> auth.SignIn<Text> {
  if auth.verify_token(request.bearer(), operators) is some(proof) {
    return auth.by_proof(proof, operator_role)
  }

  auth.by_hash(request.bearer(), hash => {
    party = database.state().key_holder(codec.hex(hash)) else return :unknown
    :found(user_id_of(party), party_role)
  })
}

// What someone is to a channel.
pub type Part = sender | receiver | operator

pub fn part_of_user(channel: Channel, user_id: Str, role: Int) -> Part? {
  // The routes and the stored rules both ask this, so they'd share a slip in it.
  claim match result {
    some(:operator) => role >= 1
    some(:sender) => role < 1 and user_id == "party:{channel.sender}"
    some(:receiver) => role < 1 and user_id == "party:{channel.receiver}"
    none =>
      role < 1 and user_id != "party:{channel.sender}" and user_id != "party:{channel.receiver}"
  }

  if is_operator(role) { return :operator }
  if user_id == user_id_of(channel.sender) { return :sender }
  if user_id == user_id_of(channel.receiver) { return :receiver }
  none
}

// Another party's channel gets 404, as if it didn't exist.
pub fn admit(state: State, name: Name, caller: http.SignedIn<Text>) -> (Channel, Part) {
  channel = error.found(state.channels.get(name))
  (channel, error.found(part_of_user(channel, caller.id, caller.role)))
}

// What the author of a change is to a channel.
pub fn part_of_author(state: State, tx: Tx, channel: Name) -> Part? {
  part_of_user(try state.channels.get(channel), tx.user_id, tx.role)
}

pub fn require_part(state: State, tx: Tx, channel: Name, needed: Part) {
  if error.found(part_of_author(state, tx, channel)) != needed {
    fail error.forbidden("only the channel's {needed} may do that", code: "not_allowed")
  }
}

// A file may wait only for files that its sender sends or receives, or its turn would tell the
// sender about someone else's.
pub fn require_own_channels(state: State, tx: Tx, prerequisites: [FileId]) {
  are_own = prerequisites.all(id => part_of_author(state, tx, id.channel) is not none)
  error.check(are_own, "a prerequisite isn't in one of your channels", code: "unknown_channel")
}

// Returns whether a new revision would get past those two checks, without being in a change.
pub fn may_send(
  state: State,
  caller: http.SignedIn<Text>,
  channel: Name,
  prerequisites: Prerequisites,
) -> Bool {
  part_of_caller(state, caller, channel) is some(:sender) and match prerequisites {
    :named(ids) => ids.all(id => part_of_caller(state, caller, id.channel) is not none)
    :stored => true
  }
}

pub fn part_of_caller(state: State, caller: http.SignedIn<Text>, channel: Name) -> Part? {
  part_of_user(try state.channels.get(channel), caller.id, caller.role)
}

// Returns a page of `all` the rows for an operator, and of its `own` for a party.
pub fn page_for<K: SavedKey, V: Copy + Owned, Item: Owned, E>(
  caller: http.SignedIn<Text>,
  paging: Paging,
  take all: Iter<K, V>,
  take own: Iter<K, V, InMemory, ByIndex<K>>,
  to_item: fn(K, V) -> Item? fails E,
) -> Page<Item> fails E {
  if is_operator(caller.role) { return all.page(paging.from, paging.limit, to_item) }
  own.page(paging.from, paging.limit, to_item)
}

// They may name the sender's channels with other banks.
pub fn may_see_prerequisites(part: Part) -> Bool { part is not :receiver }

// Whom an explanation is for.
pub data Reader { user_id: Text, role: Int }

pub fn Reader.new(caller: http.SignedIn<Text>) -> Reader {
  // What's proved of a reader's explanation says nothing unless the reader is the caller.
  claim result.user_id == caller.id and result.role == caller.role

  Reader { user_id: caller.id, role: caller.role }
}

pub fn part_of_reader(channel: Channel, reader: Reader) -> Part? {
  part_of_user(channel, reader.user_id, reader.role)
}

// What a void file would wait for comes from its prerequisites, and from other parties' files.
pub fn Reader.may_follow_waits(self) -> Bool { is_operator(@role) }

// Past its first step, an explanation is about other channels, which may not be the party's.
pub fn explanations_for(part: Part, chain: [Explanation]) -> List<Explanation> {
  if part is :operator { return chain }
  first = chain.first() else return []
  if part is :sender or first.cause is :awaiting_answer | :awaiting_recall_answer { return [first] }
  if first.cause.is_about_prerequisite { return [] }

  // The time is that of a revision that it hasn't picked up, and would give a correction away.
  [Explanation { ..first, since: none }]
}

// A receiver learns of a revision by picking it up, so one that's taken back in time leaves it
// nothing to undo.
pub fn may_know_of(part: Part, status: Status) -> Bool {
  part is not :receiver or status.was_served
}

pub fn parties_who_know_of(channel: Channel, status: Status) -> List<Text> {
  var users: List<Text> = [user_id_of(channel.sender)]
  if may_know_of(:receiver, status) { users.push(user_id_of(channel.receiver)) }
  users
}

// Returns the bytes that the caller asks to download. Operators see what becomes of a file, but not
// what's in it.
pub fn content(
  state: State,
  caller: http.SignedIn<Text>,
  id: FileId,
  revision: Number,
) -> attachments.File {
  // Bytes go only back to their sender, or to their receiver once they're recorded as served.
  claim if succeeds {
    state.channels.row(id.channel) is some(ends)
      and state.files.row(id) is some(stored)
      and stored.revisions.get(revision - 1) is some(asked)
      and result == asked.content
      and (caller.id == user_id_of(ends.sender)
        or (caller.id == user_id_of(ends.receiver) and asked.status.was_served))
  }

  // A receiver can always get what it has picked up, and a sender what it has sent.
  claim if state.channels.row(id.channel) is some(ends)
      and state.files.row(id)?.revisions.get(revision - 1) is some(asked) {
    match part_of_user(ends, caller.id, caller.role) {
      some(:sender) => succeeds
      some(:receiver) => succeeds == asked.status.was_served
      some(:operator) | none => fails
    }
  }

  (_, part) = admit(state, id.channel, caller)
  if part is :operator {
    fail error.forbidden("operators can't read files", code: "not_allowed")
  }

  file = error.found(state.files.get(id))
  found = error.found(file.revisions.get(revision - 1))
  if not may_know_of(part, found.status) { fail error.not_found() }
  found.content
}
