// The routes that show a channel's files and serve their bytes.
import error
import json { Json }
import server/attachments
import server/http { Later, Request, SignedIn }
import server/verbs { Verbs }
import ./access
import ./names { FileId, Name, Number }
import ./overdue
import ./paging { Paging, read_list_query }
import ./state { database, State }
import ./views { FileView }

pub fn add_routes(edit router: http.Router<Text>) {
  router.read("GET /channels/:channel/files", list_files)
  router.read("GET /channels/:channel/files/:number", show_file)
  router.stream("GET /channels/:channel/files/:number/revisions/:revision/content", download)
}

data FilePage is Json { files: List<FileView>, next: Text? }

// The highest numbers come first.
fn list_files(
  caller: SignedIn<Text>,
  request: Request,
  channel: Name,
  asked: Later<Paging>,
) -> FilePage {
  paging = read_list_query(request, asked)
  overdue.wait_then_read(request, (state, now) => {
    (_, part) = access.admit(state, channel, caller)
    (first, last) = (FileId { channel, number: 1 }, FileId { channel, number: Int.max_value() })
    rows = state.files.all().from(first).through(last).reversed()
    page = rows.page(paging.from, paging.limit, (id, file) => {
      overdue.check_revision(id, file.latest(), now)  // No other can be waiting.
      some(views.file_view(id, file, part))
    })

    FilePage { files: page.items, next: page.next }
  })
}

fn show_file(caller: SignedIn<Text>, request: Request, channel: Name, number: Number) -> FileView {
  id = FileId { channel, number }
  overdue.wait_then_read(request, (state, now) => {
    view = file_for_caller(state, caller, id)
    overdue.check_file(state, id, now)
    view
  })
}

pub fn file_for_caller(state: State, caller: SignedIn<Text>, id: FileId) -> FileView {
  (_, part) = access.admit(state, id.channel, caller)
  views.file_view(id, error.found(state.files.get(id)), part)
}

// A read sees only what's on disk, so no byte leaves before its pickup would survive a crash.
pub fn download(
  caller: SignedIn<Text>,
  edit out: http.Stream,
  request: Request,
  channel: Name,
  number: Number,
  revision: Number,
) {
  // It sends the bytes that `access.content` gave this caller, for the revision in the path.
  claim before attachments.send(_, _, sent, _, _, _) {
    any access.content(_, asker, file, asked) returned allowed {
      sent == allowed
        and identical(asker, caller)
        and file == FileId { channel, number }
        and asked == revision
    }
  }

  id = FileId { channel, number }
  content = database.read(request, state => access.content(state, caller, id, revision))
  name = "{channel}-{number}-{revision}"
  attachments.send(
    request,
    database.upload_folder(),
    content,
    "application/octet-stream",
    name,
    edit out,
  )
}
