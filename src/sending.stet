// The routes by which a sender adds a revision. Its recall is in actions.stet.
import json { Json }
import server/attachments
import server/http { Request, Response, SignedIn }
import server/rules
import server/saved_state { Tx }
import server/verbs { Verbs }
import ./access
import ./admission { Admission }
import ./expiry
import ./mailbox { Outcome, Receipt }
import ./names { FileId, Name, Number }
import ./overdue
import ./queries { query_of }
import ./revisions { Reason }
import ./state { database, State }
import ./views { RevisionView }

const max_file_bytes = 256 << 20

pub fn add_routes(edit router: http.Router<Text>) {
  router.with(http.Options { max_body: max_file_bytes, stream_body: true }, group => {
    group.write_stream("PUT /channels/:channel/files/:number", deposit)
    group.write_stream("PUT /channels/:channel/files/:number/revisions/:revision", correct)
  })

  router.write("POST /channels/:channel/files/:number/revisions/:revision/reoffer", reoffer)
}

fn deposit(
  caller: SignedIn<Text>,
  edit out: http.Stream,
  request: Request,
  channel: Name,
  number: Number,
) {
  // What's deposited has the path's number, and the query's prerequisites and cut-off.
  claim before mailbox.deposit(_, id, _, prerequisites, _, cutoff) {
    id == FileId { channel, number }
      and queries.are_named_in(query_of(request), prerequisites)
      and queries.is_time_in(query_of(request), "cutoff", cutoff)
  }

  query = query_of(request)
  purpose = Purpose.deposit(queries.prerequisites_in(query))
  given = queries.time_in(query, "cutoff")
  receive(caller, edit out, request, FileId { channel, number }, purpose, given)
}

fn correct(
  caller: SignedIn<Text>,
  edit out: http.Stream,
  request: Request,
  channel: Name,
  number: Number,
  revision: Number,
) {
  claim before mailbox.correct(_, id, added, _, _, given) {
    id == FileId { channel, number }
      and added == revision
      and queries.is_time_in(query_of(request), "cutoff", given)
  }

  cutoff = queries.cutoff_alone_in(query_of(request))
  receive(caller, edit out, request, FileId { channel, number }, :correction(revision), cutoff)
}

data Reoffer is Json { reason: Reason }

fn reoffer(
  caller: SignedIn<Text>,
  request: Request,
  channel: Name,
  number: Number,
  revision: Number,
  body: Reoffer,
) -> Response {
  claim before mailbox.reoffer(_, file, named, reason, _, given) {
    file == FileId { channel, number }
      and named == revision
      and reason == body.reason
      and queries.is_time_in(query_of(request), "cutoff", given)
  }

  id = FileId { channel, number }
  cutoff = queries.cutoff_alone_in(query_of(request))
  admission = Admission.begin(caller, request, id, :stored)
  overdue.save_then_write(caller, (state, tx) => {
    reoffer_and_reply(edit state, tx, admission, id, revision, body.reason, cutoff)
  })
}

pub fn reoffer_and_reply(
  edit state: State,
  tx: Tx,
  admission: Admission,
  id: FileId,
  revision: Number,
  reason: Reason,
  cutoff: Moment?,
) -> Response {
  claim if succeeds {
    any mailbox.reoffer(_, _, _, _, _, _) returned receipt {
      mailbox.revision_at(state, id, revision) is some(named)
        and confirms(result, receipt, state, id, named.content)
    }
  }

  access.require_part(state, tx, id.channel, :sender)
  overdue.check_file(state, id, tx.now)
  receipt = mailbox.reoffer(edit state, id, revision, reason, tx.now, cutoff)
  admission.finish(state, tx, receipt, uploaded: 0)
  reply_with(state, id, receipt)
}

type Purpose = deposit(List<FileId>) | correction(Number)

fn receive(
  caller: SignedIn<Text>,
  edit out: http.Stream,
  request: Request,
  id: FileId,
  purpose: Purpose,
  cutoff: Moment?,
) {
  admission = Admission.begin(caller, request, id, match purpose {
    :deposit(prerequisites) => :named(prerequisites)
    :correction(_) => :stored
  })

  attachments.receive(
    request,
    // The number and the bytes identify a repeat. A reused key mustn't hide that the bytes differ.
    rules.caller(caller).ignore_idempotency_key(),
    database.upload_folder(),
    max_file_bytes,
    edit out,
    database,
    (state, tx) => quota_owner(state, tx, id.channel),
    (state, tx, content) => store_and_reply(
      edit state,
      tx,
      admission,
      id,
      purpose,
      content,
      cutoff,
    ),
  )
}

// This refuses anyone but the sender before the body is read.
fn quota_owner(state: State, tx: Tx, channel: Name) -> Text {
  access.require_part(state, tx, channel, :sender)
  tx.user_id
}

data ReceiptView is Json { outcome: Outcome, file: RevisionView }

fn store_and_reply(
  edit state: State,
  tx: Tx,
  admission: Admission,
  id: FileId,
  purpose: Purpose,
  content: attachments.File,
  cutoff: Moment?,
) -> Response {
  // The reply has the mailbox's outcome, and shows the revision that holds the uploaded bytes.
  claim if succeeds {
    match purpose {
      :deposit(_) => any mailbox.deposit(_, _, _, _, _, _) returned receipt {
        confirms(result, receipt, state, id, content)
      }
      :correction(revision) => any mailbox.correct(_, _, _, _, _, _) returned receipt {
        receipt.revision == revision and confirms(result, receipt, state, id, content)
      }
    }
  }

  access.require_part(state, tx, id.channel, :sender)

  // An upload's change can't be tried again, so it saves the expiry too. No refusal here shows it.
  expiry.expire(edit state, id, tx.now)
  receipt = match purpose {
    :deposit(prerequisites) => {
      access.require_own_channels(state, tx, prerequisites)
      mailbox.deposit(edit state, id, content, prerequisites, tx.now, cutoff)
    }
    :correction(revision) => mailbox.correct(edit state, id, revision, content, tx.now, cutoff)
  }

  admission.finish(state, tx, receipt, uploaded: content.blob.size)
  reply_with(state, id, receipt)
}

fn reply_with(state: State, id: FileId, receipt: Receipt) -> Response {
  file = views.revision_view(id, state.stored_file(id), receipt.revision)
  status: u16 = if receipt.outcome is :unchanged { 200 } else { 201 }
  http.json_of(status, ReceiptView { outcome: receipt.outcome, file })
}

spec fn confirms(
  reply: Response,
  receipt: Receipt,
  state: State,
  id: FileId,
  content: attachments.File,
) -> Bool {
  stored = state.files.row(id) else return false
  if stored.revisions.get(receipt.revision - 1)?.content.sha256 != content.sha256 { return false }
  view = ReceiptView {
    outcome: receipt.outcome,
    file: views.revision_view(id, stored, receipt.revision),
  }

  identical(reply, http.json_of(if receipt.outcome is :unchanged { 200 } else { 201 }, view))
}
