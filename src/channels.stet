// The routes that open channels and show how they stand.
import error
import format { Flat }
import json { Json }
import server/http { Created, Later, Reply, Request, Response, SignedIn, Staff }
import server/verbs { Verbs }
import ./access { Reader }
import ./explanations { Explanation }
import ./holdups { Holdup }
import ./names { Name }
import ./overdue
import ./paging { Paging, read_list_query }
import ./state { Channel, database, State }
import ./turns { Turn }

pub fn add_routes(edit router: http.Router<Text>) {
  router.write("POST /channels", add_channel)
  router.read("GET /channels", list_channels)
  router.read("GET /channels/:channel", show_channel)
}

data NewChannel is Json { name: Name, sender: Name, receiver: Name }

fn add_channel(operator: Staff<Text>, request: Request, new: NewChannel) -> Response {
  error.check(new.sender != new.receiver, "a party can't send to itself", code: "same_party")
  database.write(request, operator, (state, _) => {
    are_known = state.parties.has(new.sender) and state.parties.has(new.receiver)
    error.check(are_known, "both parties have to be registered", code: "unknown_party")
    if state.channels.has(new.name) { fail error.conflict("that name is taken", code: "taken") }
    state.channels.insert(new.name, Channel { sender: new.sender, receiver: new.receiver })
    Created(new).respond()
  })
}

// A channel is ready if a pickup would get a new file, and blocked if it has unsettled files but
// none to hand out.
type ChannelState = idle | ready | blocked

fn state_at(turn: Turn) -> ChannelState {
  match turn {
    :idle => :idle
    :due(_) => :ready
    :out(_) | :gap(_, _) | :held(_, _) => :blocked
  }
}

data ChannelView is Json {
  name: Text,
  sender: Text,
  receiver: Text,
  state: ChannelState,
  why: List<Explanation>,
}

data ChannelPage is Json { channels: List<ChannelView>, next: Text? }

fn stored_view(state: State, name: Name, caller: SignedIn<Text>) -> ChannelView {
  spec turn = turns.turn_in(state, name)
  claim if succeeds {
    (result.state is :idle) == (turn is :idle) and (result.state is :ready) == (turn is :due(_))
  }

  // Operators get the whole explanation of every channel.
  claim if access.is_operator(caller.role) and state.channels.row(name) is not none {
    succeeds and result.why == explanations.explain(state, name, Reader(caller))
  }

  // A party sees only its own channels, and only the step that's about this one. The receiver gets
  // no prerequisite, and a time only for the file that it has.
  claim if succeeds and not access.is_operator(caller.role) {
    state.channels.row(name) is some(ends)
      and if caller.id == access.user_id_of(ends.sender) {
        result.why == explanations.explain(state, name, Reader(caller)).first_items(1)
      } else {
        caller.id == access.user_id_of(ends.receiver)
          and result.why.size == (if turn is :idle | :held(_, _) { 0 } else { 1 })
          and every step in result.why {
            (every holdup: Holdup {
              if holdup.turn == turn { explanations.explains(state, holdup, step) }
            })
              and step.ended is none
              and (turn is :out(_) or step.since is none)
          }
      }
  }

  (channel, part) = access.admit(state, name, caller)
  chain = explanations.explain(state, name, Reader(caller))
  ChannelView {
    name,
    sender: channel.sender,
    receiver: channel.receiver,
    state: state_at(turns.turn_in(state, name)),
    why: access.explanations_for(part, chain),
  }
}

fn current_view(state: State, name: Name, caller: SignedIn<Text>, now: Moment) -> ChannelView {
  view = stored_view(state, name, caller)
  holdups.check_current(state, name, Reader(caller), now)
  view
}

data Filter is http.Query { state: ChannelState? = none, paging: Flat<Paging> }

fn view_if_wanted(
  state: State,
  name: Name,
  caller: SignedIn<Text>,
  filter: Filter,
  now: Moment,
) -> ChannelView? {
  // An explanation may search a long backlog, so a channel that's left out doesn't get one.
  if filter.state is some(wanted) {
    turn = turns.turn_in(state, name)
    overdue.check_turn(state, turn, now)
    if state_at(turn) != wanted { return none }
  }

  current_view(state, name, caller, now)
}

fn list_channels(caller: SignedIn<Text>, request: Request, asked: Later<Filter>) -> ChannelPage {
  filter = read_list_query(request, asked)
  overdue.wait_then_read(request, (state, now) => {
    (all, own) = (state.channels.all(), state.channels.all_with_key(it => it.user, caller.id))
    page = access.page_for(caller, filter.paging.value, all, own, (name, _) => {
      view_if_wanted(state, name, caller, filter, now)
    })

    ChannelPage { channels: page.items, next: page.next }
  })
}

fn show_channel(caller: SignedIn<Text>, request: Request, channel: Name) -> ChannelView {
  overdue.wait_then_read(request, (state, now) => current_view(state, channel, caller, now))
}
