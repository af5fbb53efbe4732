// The route by which a receiver picks a file up. Its answers are in actions.stet.
import json { Json }
import server/http { Response, SignedIn }
import server/saved_state { Tx }
import server/verbs { Verbs }
import ./access
import ./mailbox
import ./names { Name }
import ./overdue
import ./state { State }
import ./views { RevisionView }

pub fn add_routes(edit router: http.Router<Text>) {
  router.write("POST /channels/:channel/pickup", pick_up)
}

data PickupView is Json { is_repeat: Bool, file: RevisionView }

// The receiver doesn't name a file, so it can't ask for one out of turn.
fn pick_up(caller: SignedIn<Text>, channel: Name) -> Response {
  overdue.save_within_write(caller, (state, tx) => {
    tx.allow_when_full()  // A file has to be picked up before it can be answered.
    pick_up_and_reply(edit state, tx, channel)
  })
}

fn pick_up_and_reply(edit state: State, tx: Tx, channel: Name) -> Response {
  // The reply shows what was picked up, as it's stored.
  claim if succeeds {
    any mailbox.pick_up(_, asked, _) returned picked {
      asked == channel
        and if picked is some(pickup) {
          state.files.row(pickup.id) is some(file)
            and identical(result, http.json_of(200, PickupView {
              is_repeat: pickup.is_repeat,
              file: views.revision_view(pickup.id, file, pickup.revision),
            }))
        } else {
          result.status == 204
        }
    }
  }

  access.require_part(state, tx, channel, :receiver)
  pickup = mailbox.pick_up(edit state, channel, tx.now) else return http.empty(204)
  file = views.revision_view(pickup.id, state.stored_file(pickup.id), pickup.revision)
  http.json_of(200, PickupView { is_repeat: pickup.is_repeat, file })
}
