// How files are shown to callers.
import json { Json }
import ./access { Part }
import ./names { FileId, Number }
import ./revisions { Event, Status }
import ./stored_files { File, Progress }

pub data RevisionView is Json {
  channel: Text,
  number: Int,
  revision: Int,
  status: Status,
  kind: Text,
  reverses: Int?,
  sha256: Text,
  size: Int,
  history: List<Event>,
}

pub fn revision_view(id: FileId, file: File, revision: Number) -> RevisionView {
  shown = file.revisions[revision - 1]
  (kind, reverses): (Str, Int?) = match file.kind_of(revision) {
    :original => ("original", none)
    :reversal(undone) => ("reversal", undone)
    :resubmission => ("resubmission", none)
  }

  RevisionView {
    channel: id.channel,
    number: id.number,
    revision,
    status: shown.status,
    kind,
    reverses,
    sha256: shown.content.sha256,
    size: shown.content.blob.size,
    history: shown.history,
  }
}

pub data FileView is Json {
  number: Int,
  progress: Progress,
  after: List<Text>?,
  revisions: List<RevisionView>,
}

pub fn file_view(id: FileId, file: File, part: Part) -> FileView {
  var revisions = List<RevisionView>()
  for at, revision in file.revisions {
    if access.may_know_of(part, revision.status) { revisions.push(revision_view(id, file, at + 1)) }
  }

  after = if access.may_see_prerequisites(part) {
    some(file.prerequisites.map(each => each.text()))
  } else {
    none
  }

  FileView { number: id.number, progress: file.progress(), after, revisions }
}
