// Answers a tablet. Each request confirms a batch, and gets the next one.
import server/listener
import server/store
import ./batches { MaxSteps }
import ./moves { Move }
import ./protocol
import ./records { Id }
import ./rejection { Rejection }
import ./state { database, State }
import ./tablets { BatchNumber, Session }

// One tablet's connection. Nothing here is saved, since a move can always be planned again.
pub type Syncer { session: Session, max_steps: MaxSteps, move: Move? = none }

pub fn Syncer.new(session: Session, max_steps: MaxSteps) -> Syncer { Syncer { session, max_steps } }

pub fn Syncer.answer(edit self, edit connection: listener.Connection, line: [u8]) {
  request = protocol.parse_sync(line)

  // A tablet that quotes the session has read it, so it hadn't given up on this connection.
  if request.session != @session.number { fail Rejection.stale_session }
  record_progress(@session, request.applied)

  loop {
    match state.with_snapshot(saved => @try_to_reply(edit connection, saved, request.ordered)) {
      :replied => return
      :overtaken => continue
    }
  }
}

// An attempt is overtaken, and sends nothing, if an edit gave the tablet more to do just as it was
// done, or gave back a customer just as it was to be removed. The next attempt sees that edit.
type Attempt = replied | overtaken

fn Syncer.try_to_reply(
  edit self,
  edit connection: listener.Connection,
  snapshot: Frozen<State>,
  ordered: [Id],
) -> Attempt {
  // The plan and the bodies come from one snapshot, whatever the office does meanwhile.
  var move = @take_move(snapshot, ordered)
  steps = move.batch()
  if steps.is_empty() {
    kept = @end_move(move, ordered)
    if kept is some(ids) { connection.send(done_line(ids)) }

    // The tablet will ask for news, but the steps are too large to hold while it's idle.
    move.forget_sent_steps()
    @move = move
    return if kept is none { :overtaken } else { :replied }
  }

  number = state.change(draft => move.offer(edit draft)) else return :overtaken
  connection.reserve_memory(2 * steps.sum(step => batches.encoded_size(step)))
  connection.send(store.read_state(snapshot, saved => batches.encode(saved.catalog, number, steps)))

  move.advance(number)
  @move = move
  :replied
}

// Ends any covers that were waiting for this move, and returns the records that are kept for
// orders. Returns none if the tablet has more to do after all.
fn Syncer.end_move(self, move: Move, ordered: [Id]) -> Set<Id>? {
  // A redraw may have been saved while the plan was made, so this doesn't ask the snapshot.
  covers_to_end = database.state().catalog.own_customers_leaving_others(@session.rep)
  if covers_to_end.is_empty() { return move.plan.kept }

  // `finish` makes a whole plan, which a revision would waste.
  state.change(draft => {
    if move.has_news(draft) { none } else { moves.finish(edit draft, @session, ordered) }
  })
}

fn record_progress(session: Session, applied: BatchNumber) {
  if applied == 0 {
    while state.change(draft => draft.tablets.start_over(session)) is :unfinished {}
  } else if state.change(draft => draft.tablets.confirm(session, applied)) is :refused {
    fail Rejection.unknown_batch  // Failing inside the change would undo its note of the refusal.
  }
}

// Returns the move that's under way with any new bodies, or a new one if anything else has changed.
fn Syncer.take_move(edit self, snapshot: Frozen<State>, ordered: [Id]) -> Move {
  if @move.take() is some(earlier) and earlier.can_go_on(snapshot, ordered) {
    var move = earlier
    if move.has_news(snapshot) {
      move.catch_up(store.read_state(copy snapshot, saved => move.news(saved)))
    }

    return move
  }

  store.read_state(copy snapshot, saved => Move(saved, @session, ordered, @max_steps))
}

fn done_line(kept: Set<Id>) -> Text {
  var line = "DONE"
  for id in kept { line.add(" {id}") }
  line + "\n"
}
