// The routes by which operators register companies and banks, and issue their keys.
import codec
import error
import json { Json }
import server/auth
import server/http { Created, Later, Reply, Request, Response, Staff }
import server/verbs { Verbs }
import ./names { Name }
import ./paging { Paging, read_list_query }
import ./state { ApiKey, database, Party }

pub fn add_routes(edit router: http.Router<Text>) {
  router.write("POST /parties", add_party)
  router.read("GET /parties", list_parties)
  router.write("POST /parties/:party/keys", issue_key)
  router.write("DELETE /parties/:party/keys/:id", revoke_key)
}

data NamedParty is Json { name: Name }

fn add_party(operator: Staff<Text>, request: Request, new: NamedParty) -> Response {
  database.write(request, operator, (state, tx) => {
    if state.parties.has(new.name) { fail error.conflict("that name is taken", code: "taken") }
    state.parties.insert(new.name, Party { added_at: tx.now })
    Created(new).respond()
  })
}

data KeyView is Json { id: Text, issued_at: Moment }
data PartyView is Json { name: Text, added_at: Moment, keys: List<KeyView> }
data PartyPage is Json { parties: List<PartyView>, next: Text? }

fn list_parties(_: Staff<Text>, request: Request, asked: Later<Paging>) -> PartyPage {
  paging = read_list_query(request, asked)
  database.read(request, state => {
    page = state.parties.all().page(paging.from, paging.limit, (name, party) => {
      keys = state.keys.all().under(name).map(row => {
        KeyView { id: row.key().1, issued_at: row.value().issued_at }
      })

      some(PartyView { name, added_at: party.added_at, keys })
    })

    PartyPage { parties: page.items, next: page.next }
  })
}

// A party may have several keys, so that it can change over without a pause.
fn issue_key(operator: Staff<Text>, request: Request, party: Name) -> Response {
  token = auth.new_token()
  database.write(request, operator, (state, tx) => {
    if not state.parties.has(party) { fail error.not_found() }
    id = tx.new_id()
    state.keys.insert((party, id), ApiKey { hash: codec.hex(token.hash), issued_at: tx.now })
    Created(KeyView { id, issued_at: tx.now }).respond().with_token("token", token)
  })
}

fn revoke_key(operator: Staff<Text>, request: Request, party: Name, id: Str) -> Response {
  database.write(request, operator, (state, _) => {
    if not state.keys.has((party, id)) { fail error.not_found() }
    state.keys.remove((party, id))
    http.empty(204)
  })
}
