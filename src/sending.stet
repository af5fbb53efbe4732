// The routes that a channel's sender uses.
import error
import json { Json }
import url
import server/attachments
import server/http { Request, Response, SignedIn }
import server/rules
import server/saved_state { Tx }
import server/verbs { Verbs }
import ./access
import ./mailbox { Outcome, Receipt }
import ./names { FileId, Name, Number }
import ./state { database, State }
import ./views { RevisionView }

const max_file_bytes = 256 << 20
const max_prerequisites = 32

pub fn add_routes(edit router: http.Router<Text>) {
  router.with(http.Options { max_body: max_file_bytes, stream_body: true }, group => {
    group.write_stream("PUT /channels/:channel/files/:number", deposit)
    group.write_stream("PUT /channels/:channel/files/:number/revisions/:revision", correct)
  })
}

fn deposit(
  caller: SignedIn<Text>,
  edit out: http.Stream,
  request: Request,
  channel: Name,
  number: Number,
) {
  receive(
    caller,
    edit out,
    request,
    FileId { channel, number },
    :deposit(prerequisites_in(request)),
  )
}

fn correct(
  caller: SignedIn<Text>,
  edit out: http.Stream,
  request: Request,
  channel: Name,
  number: Number,
  revision: Number,
) {
  error.check(
    query_of(request).is_empty(),
    "a correction keeps its file's prerequisites",
    code: "bad_query",
  )
  receive(caller, edit out, request, FileId { channel, number }, :correction(revision))
}

fn query_of(request: Request) -> List<url.Param> {
  query = request.target().cut('?').1 else return []
  url.parse_query(query)
}

// A typed query would ignore a misspelled name, and the file would then go out too early. The list
// is sorted, so that a resend may name them in any order.
fn prerequisites_in(request: Request) -> List<FileId> {
  var ids = List<FileId>()
  for parameter in query_of(request) {
    error.check(parameter.name == "after", "the only parameter is after", code: "bad_query")
    ids.push(error.check_field("after", FileId.parse(parameter.value), "must be CHANNEL:NUMBER"))
  }

  error.check(
    ids.size <= max_prerequisites,
    "a file has at most {max_prerequisites} prerequisites",
    code: "bad_query",
  )
  ids.sort()
  ids.dedup()
  ids
}

type Purpose = deposit(List<FileId>) | correction(Number)

fn receive(
  caller: SignedIn<Text>,
  edit out: http.Stream,
  request: Request,
  id: FileId,
  purpose: Purpose,
) {
  attachments.receive(
    request,
    // The number and the bytes identify a repeat. A reused key mustn't hide that the bytes differ.
    rules.caller(caller).ignore_idempotency_key(),
    database.upload_folder(),
    max_file_bytes,
    edit out,
    database,
    (state, tx) => quota_owner(state, tx, id.channel),
    (state, tx, content) => {
      access.require_part(state, tx, id.channel, :sender)
      receipt = match purpose {
        :deposit(prerequisites) => {
          access.require_own_channels(state, tx, prerequisites)
          mailbox.deposit(edit state, id, content, prerequisites, tx.now)
        }
        :correction(revision) => mailbox.correct(edit state, id, revision, content, tx.now)
      }

      respond(state, id, receipt)
    },
  )
}

// This refuses anyone but the sender before the body is read.
fn quota_owner(state: State, tx: Tx, channel: Name) -> Text {
  access.require_part(state, tx, channel, :sender)
  tx.user_id
}

data ReceiptView is Json { outcome: Outcome, file: RevisionView }

fn respond(state: State, id: FileId, receipt: Receipt) -> Response {
  file = views.revision_view(id, state.stored_file(id), receipt.revision)
  status: u16 = if receipt.outcome is :unchanged { 200 } else { 201 }
  http.json_of(status, ReceiptView { outcome: receipt.outcome, file })
}
