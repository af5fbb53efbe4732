// The routes by which operators register companies and banks.
import error
import json { Json }
import server/http { Created, Reply, Request, Response, Staff }
import server/verbs { Verbs }
import ./names { Name }
import ./state { database, Party }

pub fn add_routes(edit router: http.Router<Text>) { router.write("POST /parties", add_party) }

data NamedParty is Json { name: Name }

fn add_party(operator: Staff<Text>, request: Request, new: NamedParty) -> Response {
  database.write(request, operator, (state, tx) => {
    if state.parties.has(new.name) { fail error.conflict("that name is taken", code: "taken") }
    state.parties.insert(new.name, Party { added_at: tx.now })
    Created(new).respond()
  })
}
