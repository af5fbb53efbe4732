// The routes that act on one revision. They name it, so that a late retry can't land on another.
import json { Json }
import server/http { Response, SignedIn }
import server/saved_state { Tx }
import server/verbs { Verbs }
import ./access
import ./mailbox
import ./names { FileId, Name, Number }
import ./overdue
import ./revisions { Action, Reason }
import ./state { State }
import ./views

pub fn add_routes(edit router: http.Router<Text>) {
  router.write("POST /channels/:channel/files/:number/revisions/:revision/accept", accept_file)
  router.write("POST /channels/:channel/files/:number/revisions/:revision/reject", reject_file)
  router.write("POST /channels/:channel/files/:number/revisions/:revision/recall", recall_file)
  router.write(
    "POST /channels/:channel/files/:number/revisions/:revision/agree-recall",
    agree_recall,
  )
  router.write(
    "POST /channels/:channel/files/:number/revisions/:revision/refuse-recall",
    refuse_recall,
  )
}

data Explained is Json { reason: Reason }

fn accept_file(
  caller: SignedIn<Text>,
  channel: Name,
  number: Number,
  revision: Number,
) -> Response {
  claim before mailbox.act(_, id, at, action, reason, _) {
    id == FileId { channel, number } and at == revision and action is :accept and reason is none
  }

  act(caller, FileId { channel, number }, revision, :accept)
}

fn reject_file(
  caller: SignedIn<Text>,
  channel: Name,
  number: Number,
  revision: Number,
  body: Explained,
) -> Response {
  claim before mailbox.act(_, id, at, action, reason, _) {
    id == FileId { channel, number }
      and at == revision
      and action is :reject
      and reason == body.reason
  }

  act(caller, FileId { channel, number }, revision, :reject, body.reason)
}

fn recall_file(
  caller: SignedIn<Text>,
  channel: Name,
  number: Number,
  revision: Number,
  body: Explained,
) -> Response {
  claim before mailbox.act(_, id, at, action, reason, _) {
    id == FileId { channel, number }
      and at == revision
      and action is :recall
      and reason == body.reason
  }

  act(caller, FileId { channel, number }, revision, :recall, body.reason)
}

fn agree_recall(
  caller: SignedIn<Text>,
  channel: Name,
  number: Number,
  revision: Number,
) -> Response {
  claim before mailbox.act(_, id, at, action, reason, _) {
    id == FileId { channel, number }
      and at == revision
      and action is :agree_recall
      and reason is none
  }

  act(caller, FileId { channel, number }, revision, :agree_recall)
}

fn refuse_recall(
  caller: SignedIn<Text>,
  channel: Name,
  number: Number,
  revision: Number,
) -> Response {
  claim before mailbox.act(_, id, at, action, reason, _) {
    id == FileId { channel, number }
      and at == revision
      and action is :refuse_recall
      and reason is none
  }

  act(caller, FileId { channel, number }, revision, :refuse_recall)
}

fn act(
  caller: SignedIn<Text>,
  id: FileId,
  revision: Number,
  action: Action,
  reason: Reason? = none,
) -> Response {
  overdue.save_then_write(caller, (state, tx) => {
    tx.allow_when_full()  // Or a full server would hand out a file that was recalled in time.
    act_and_reply(edit state, tx, id, revision, action, reason)
  })
}

pub fn act_and_reply(
  edit state: State,
  tx: Tx,
  id: FileId,
  revision: Number,
  action: Action,
  reason: Reason?,
) -> Response {
  // The reply shows the revision as it's stored.
  claim if succeeds {
    state.files.row(id) is some(file)
      and result.status is 200 | 202
      and identical(result, http.json_of(result.status, views.revision_view(id, file, revision)))
  }

  // A recall gets 200 exactly if it has worked, and 202 while it needs the receiver's agreement.
  claim if succeeds and action is :recall {
    mailbox.revision_at(state, id, revision) is some(stored)
      and (result.status == 200) == (stored.status is :withdrawn | :recalled)
  }

  access.require_part(state, tx, id.channel, action.by)
  mailbox.act(edit state, id, revision, action, reason, tx.now)
  view = views.revision_view(id, state.stored_file(id), revision)
  http.json_of(if view.status is :recall_requested { 202 } else { 200 }, view)
}
