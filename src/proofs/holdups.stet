// Why following a channel's waits meets a turn twice only if files wait in a circle.
part of holdups

// A pending file is at the front of its channel, or waits for the one that is.
proof fn next_front_is_awaited(state: State, holdup: Holdup, reader: Reader, next: Turn) {
  require names_true_blocker(state, holdup, reader), leads_to(state, holdup, next)
  require holdup.turn is :held(id, needed) and circles.waits_for(state.files, id, needed)

  claim if (holdup.turn, next) is (:held(id, _), :held(front, _)) {
    circles.awaits(state.files, id, front)
  }

  (:held(id, needed), :held(front, _)) = (holdup.turn, next) else return
  circles.waits_add_up(state.files)
  prove front == holdup.blocker or circles.waits_for(state.files, holdup.blocker, front)
}
