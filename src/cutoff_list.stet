// The day's list, of the revisions that have a cut-off. It has a table of its own, since a page of
// an index on files couldn't tell one of a file's revisions from another, or who may see it.
import format { Flat }
import json { Json }
import server/http { Later, Request, SignedIn }
import server/verbs { Verbs }
import ./access
import ./names { FileId, Number }
import ./overdue
import ./paging { Paging, Parameters, read_list_query }
import ./queries
import ./state { Listing, ListingKey, State }
import ./views { RevisionView }

pub fn add_routes(edit router: http.Router<Text>) { router.read("GET /cutoffs", list_cutoffs) }

// Call this when a revision is added, replaced or first picked up.
pub fn relist(edit state: State, id: FileId, revision: Number) {
  listed =
    state.files.read(id, file => copy file.revisions[revision - 1]) else panic("the file is gone")
  cutoff = listed.cutoff else return
  key: ListingKey = (cutoff, id.channel, id.number, revision)
  if listed.status is :replaced {
    state.cutoffs.remove(key)
  } else {
    users = access.parties_who_know_of(state.stored_channel(id.channel), listed.status)
    state.cutoffs.put(key, Listing { users })
  }
}

data CutoffPage is Json { revisions: List<RevisionView>, next: Text? }

// Every cut-off was once in the future, so none is before the epoch.
data Filter { since: Moment = Moment.epoch(), until: Moment? = none, paging: Flat<Paging> }

// `read_filter` reads the times, so that they take the same forms as a cut-off.
Filter is http.Query {
  skip since
  skip until
}

Filter is Parameters

fn read_filter(request: Request, asked: Later<Filter>) -> Filter {
  var filter = read_list_query(request, asked)
  query = queries.query_of(request)
  if queries.time_in(query, "since") is some(since) { filter.since = since }
  filter.until = queries.time_in(query, "until")
  filter
}

fn list_cutoffs(caller: SignedIn<Text>, request: Request, asked: Later<Filter>) -> CutoffPage {
  Filter { since, until, paging } = read_filter(request, asked)
  overdue.wait_then_read(request, (state, now) => {
    all = state.cutoffs.all().from(since).before(until)
    own = state.cutoffs.all_with_key(it => it.user, caller.id).from(since).before(until)
    page = access.page_for(caller, paging.value, all, own, (key, _) => {
      listed_revision(state, caller, key, now)
    })

    CutoffPage { revisions: page.items, next: page.next }
  })
}

// The table only finds a revision. What the caller may see is decided as it is for the file.
pub fn listed_revision(
  state: State,
  caller: SignedIn<Text>,
  key: ListingKey,
  now: Moment,
) -> RevisionView? {
  (_, channel, number, revision) = key
  part = try access.part_of_caller(state, caller, channel)
  id = FileId { channel, number }
  file = state.stored_file(id)
  if not access.may_know_of(part, file.revisions[revision - 1].status) { return none }
  overdue.check_revision(id, file.revisions[revision - 1], now)
  views.revision_view(id, file, revision)
}
