// The routes that open channels and show them.
import error
import json { Json }
import server/http { Created, Reply, Request, Response, SignedIn, Staff }
import server/verbs { Verbs }
import ./access
import ./names { Name }
import ./paging { Paging }
import ./state { Channel, database }

pub fn add_routes(edit router: http.Router<Text>) {
  router.write("POST /channels", add_channel)
  router.read("GET /channels", list_channels)
  router.read("GET /channels/:channel", show_channel)
}

data NewChannel is Json { name: Name, sender: Name, receiver: Name }

fn add_channel(operator: Staff<Text>, request: Request, new: NewChannel) -> Response {
  error.check(new.sender != new.receiver, "a party can't send to itself", code: "same_party")
  database.write(request, operator, (state, _) => {
    are_known = state.parties.has(new.sender) and state.parties.has(new.receiver)
    error.check(are_known, "both parties have to be registered", code: "unknown_party")
    if state.channels.has(new.name) { fail error.conflict("that name is taken", code: "taken") }
    state.channels.insert(new.name, Channel { sender: new.sender, receiver: new.receiver })
    Created(new).respond()
  })
}

data ChannelView is Json { name: Text, sender: Text, receiver: Text }
data ChannelPage is Json { channels: List<ChannelView>, next: Text? }

fn view_of(name: Name, channel: Channel) -> ChannelView {
  ChannelView { name, sender: channel.sender, receiver: channel.receiver }
}

fn list_channels(caller: SignedIn<Text>, request: Request, paging: Paging) -> ChannelPage {
  database.read(request, state => {
    page = if access.is_operator(caller.role) {
      state.channels.all()
        .page(paging.from, paging.limit, (name, channel) => { some(view_of(name, channel)) })
    } else {
      own = state.channels.all_with_key(it => it.user, caller.id)
      own.page(paging.from, paging.limit, (name, channel) => some(view_of(name, channel)))
    }

    ChannelPage { channels: page.items, next: page.next }
  })
}

fn show_channel(caller: SignedIn<Text>, request: Request, channel: Name) -> ChannelView {
  database.read(request, state => {
    (found, _) = access.admit(state, channel, caller)
    view_of(channel, found)
  })
}
