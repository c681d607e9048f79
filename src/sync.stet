// Answers a tablet. Each request confirms a batch, and gets the next one.
import server/listener
import server/store
import ./batches { MaxSteps }
import ./plan { Plan }
import ./protocol
import ./records { Id }
import ./rejection { Rejection }
import ./state { database, State }
import ./tablets { BatchNumber, Session }

pub fn answer(
  edit connection: listener.Connection,
  session: Session,
  max_steps: MaxSteps,
  line: [u8],
) {
  request = protocol.parse_sync(line)

  // A tablet that quotes the session has read it, so it hadn't given up on this connection.
  if request.session != session.number { fail Rejection.stale_session }
  record_progress(session, request.applied)

  // The plan and the bodies come from one snapshot, whatever the office does meanwhile.
  snapshot = database.state()
  remaining = store.read_state(copy snapshot, saved => plan_move(saved, session, request.ordered))
  if remaining.steps.is_empty() { return connection.send(done_line(remaining.kept)) }

  steps = remaining.steps[..batches.next_size(remaining.steps, max_steps)]
  number = state.change(draft => draft.tablets.offer(session, steps))
  connection.reserve_memory(2 * steps.sum(step => batches.encoded_size(step)))
  connection.send(store.read_state(snapshot, saved => batches.encode(saved.catalog, number, steps)))
}

fn record_progress(session: Session, applied: BatchNumber) {
  if applied == 0 {
    while not state.change(draft => draft.tablets.start_over(session)) {}
  } else {
    state.change(draft => draft.tablets.confirm(session, applied))
  }
}

fn plan_move(saved: State, session: Session, ordered: [Id]) -> Plan {
  saved.tablets.check_is_current(session)
  saved.plan_for(session.rep, ordered)
}

fn done_line(kept: Set<Id>) -> Text {
  var line = "DONE"
  for id in kept { line.add(" {id}") }
  line + "\n"
}
