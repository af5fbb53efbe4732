// The routes that a channel's sender uses.
import json { Json }
import server/attachments
import server/http { Request, Response, SignedIn }
import server/rules
import server/saved_state { Tx }
import server/verbs { Verbs }
import ./access
import ./mailbox { Outcome, Receipt }
import ./names { FileId, Name, Number }
import ./state { database, State }
import ./views { RevisionView }

const max_file_bytes = 256 << 20

pub fn add_routes(edit router: http.Router<Text>) {
  router.with(http.Options { max_body: max_file_bytes, stream_body: true }, group => {
    group.write_stream("PUT /channels/:channel/files/:number", deposit)
    group.write_stream("PUT /channels/:channel/files/:number/revisions/:revision", correct)
  })
}

fn deposit(
  caller: SignedIn<Text>,
  edit out: http.Stream,
  request: Request,
  channel: Name,
  number: Number,
) {
  receive(caller, edit out, request, FileId { channel, number }, :deposit)
}

fn correct(
  caller: SignedIn<Text>,
  edit out: http.Stream,
  request: Request,
  channel: Name,
  number: Number,
  revision: Number,
) {
  receive(caller, edit out, request, FileId { channel, number }, :correction(revision))
}

type Purpose = deposit | correction(Number)

fn receive(
  caller: SignedIn<Text>,
  edit out: http.Stream,
  request: Request,
  id: FileId,
  purpose: Purpose,
) {
  attachments.receive(
    request,
    // The number and the bytes identify a repeat. A reused key mustn't hide that the bytes differ.
    rules.caller(caller).ignore_idempotency_key(),
    database.upload_folder(),
    max_file_bytes,
    edit out,
    database,
    (state, tx) => quota_owner(state, tx, id.channel),
    (state, tx, content) => {
      access.require_part(state, tx, id.channel, :sender)
      receipt = match purpose {
        :deposit => mailbox.deposit(edit state, id, content, tx.now)
        :correction(revision) => mailbox.correct(edit state, id, revision, content, tx.now)
      }

      respond(state, id, receipt)
    },
  )
}

// This refuses anyone but the sender before the body is read.
fn quota_owner(state: State, tx: Tx, channel: Name) -> Text {
  access.require_part(state, tx, channel, :sender)
  tx.user_id
}

data ReceiptView is Json { outcome: Outcome, file: RevisionView }

fn respond(state: State, id: FileId, receipt: Receipt) -> Response {
  file = views.revision_view(id, state.stored_file(id), receipt.revision)
  status: u16 = if receipt.outcome is :unchanged { 200 } else { 201 }
  http.json_of(status, ReceiptView { outcome: receipt.outcome, file })
}
