// Answers a tablet. Each request confirms a batch, and gets the next one.
import server/listener
import server/store
import ./batches { MaxSteps }
import ./plan { Plan }
import ./protocol { SyncRequest }
import ./records { Id }
import ./rejection { Rejection }
import ./state { database, State }
import ./tablets { BatchNumber, Session }

// One tablet's connection. Nothing here is saved, since a move can always be planned again.
pub type Syncer { session: Session, max_steps: MaxSteps, move: Move? = none }

// A plan that's being sent. Planning each batch afresh would make a large move quadratic.
type Move {
  plan: Plan,
  edition: Int,  // The edition of the catalog that it was made from.
  ordered: List<Id>,
  sent: Size = 0,           // How many of its steps have been sent.
  last_batch: BatchNumber,  // The batch that the unsent steps follow.
}

pub fn Syncer.new(session: Session, max_steps: MaxSteps) -> Syncer { Syncer { session, max_steps } }

pub fn Syncer.answer(edit self, edit connection: listener.Connection, line: [u8]) {
  request = protocol.parse_sync(line)

  // A tablet that quotes the session has read it, so it hadn't given up on this connection.
  if request.session != @session.number { fail Rejection.stale_session }
  record_progress(@session, request.applied)

  // The plan and the bodies come from one snapshot, whatever the office does meanwhile.
  snapshot = database.state()
  snapshot.tablets.check_is_current(@session)
  var move = @take_move(snapshot, request)
  remaining = move.plan.steps[move.sent..]
  if remaining.is_empty() { return connection.send(done_line(move.plan.kept)) }

  steps = remaining[..batches.next_size(remaining, @max_steps)]
  number = state.change(draft => draft.tablets.offer(@session, steps))
  connection.reserve_memory(2 * steps.sum(step => batches.encoded_size(step)))
  connection.send(store.read_state(snapshot, saved => batches.encode(saved.catalog, number, steps)))

  move.sent += steps.size
  move.last_batch = number
  @move = move
}

fn record_progress(session: Session, applied: BatchNumber) {
  if applied == 0 {
    while not state.change(draft => draft.tablets.start_over(session)) {}
  } else {
    state.change(draft => draft.tablets.confirm(session, applied))
  }
}

// Returns the move that's under way, or a new one if anything that it rested on has changed.
fn Syncer.take_move(edit self, snapshot: Frozen<State>, request: SyncRequest) -> Move {
  edition = snapshot.catalog.edition
  if @move.take() is some(move)
      and move.last_batch == request.applied
      and move.edition == edition
      and move.ordered == request.ordered {
    return move
  }

  Move {
    plan: store.read_state(copy snapshot, saved => saved.plan_for(@session.rep, request.ordered)),
    edition,
    ordered: request.ordered,
    last_batch: request.applied,
  }
}

fn done_line(kept: Set<Id>) -> Text {
  var line = "DONE"
  for id in kept { line.add(" {id}") }
  line + "\n"
}
