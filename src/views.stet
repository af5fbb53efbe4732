// How files are shown to callers.
import json { Json }
import ./access { Part }
import ./names { FileId, Number }
import ./revisions { Event, Status }
import ./stored_files { File, Progress }

pub data RevisionView is Json {
  channel: Text,
  number: Int,
  revision: Int,
  status: Status,
  kind: Text,
  reverses: Int?,
  sha256: Text,
  size: Int,
  cutoff: Moment?,
  history: List<Event>,
}

pub fn revision_view(id: FileId, file: File, revision: Number) -> RevisionView {
  // It's a true account of the revision that it names.
  claim result.channel == id.channel and result.number == id.number and result.revision == revision
  claim file.revisions.get(revision - 1) is some(stored)
    and result.status == stored.status
    and result.cutoff == stored.cutoff
    and result.history == stored.history
    and result.sha256 == stored.content.sha256
    and result.size == stored.content.blob.size

  claim match file.kind_of(revision) {
    :original => result.kind == "original" and result.reverses is none
    :reversal(undone) => result.kind == "reversal" and result.reverses == undone
    :resubmission => result.kind == "resubmission" and result.reverses is none
  }

  shown = file.revisions[revision - 1]
  (kind, reverses): (Str, Int?) = match file.kind_of(revision) {
    :original => ("original", none)
    :reversal(undone) => ("reversal", undone)
    :resubmission => ("resubmission", none)
  }

  RevisionView {
    channel: id.channel,
    number: id.number,
    revision,
    status: shown.status,
    kind,
    reverses,
    sha256: shown.content.sha256,
    size: shown.content.blob.size,
    cutoff: shown.cutoff,
    history: shown.history,
  }
}

pub data FileView is Json {
  number: Int,
  progress: Progress,
  after: List<Text>?,
  revisions: List<RevisionView>,
}

pub fn file_view(id: FileId, file: File, part: Part) -> FileView {
  revisions = known_revisions(file, part).map(revision => revision_view(id, file, revision))
  after = if access.may_see_prerequisites(part) {
    some(file.prerequisites.map(each => each.text()))
  } else {
    none
  }

  FileView { number: id.number, progress: file.progress(), after, revisions }
}

pub fn known_revisions(file: File, part: Part) -> List<Number> {
  claim every later in 0..result.size, at in 0..later { result[at] < result[later] }
  claim every revision: Number {
    result.has(revision)
      == (file.revisions.get(revision - 1) is some(each)
        and (part is not :receiver or each.status.was_served))
  }

  var known = List<Number>()
  for at, each in file.revisions {
    if access.may_know_of(part, each.status) { known.push(at + 1) }
  }

  known
}
