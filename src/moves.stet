// A tablet's move: a plan, and how much of it has been sent. It's kept between requests, since
// planning each batch afresh would make a large move quadratic.
import ./batches { MaxSteps }
import ./plan { Plan, Step }
import ./records { Id }
import ./state { State }
import ./tablets { BatchNumber, Session }

pub type Move {
  session: Session,
  max_steps: MaxSteps,
  pub readonly plan: Plan,
  edition: Int,  // The edition of the catalog that it was made from.
  ordered: List<Id>,
  last_batch: BatchNumber,  // The batch that the unsent steps follow.
  sent: Size,               // How many steps have been sent.
  batch_end: Size,          // How many will have been, after the next batch.
}
  claim @sent <= @batch_end <= @plan.steps.size
  claim @sent < @batch_end or @sent == @plan.steps.size

// Plans a move from the tablet's confirmed batch.
pub fn Move.new(saved: State, session: Session, ordered: [Id], max_steps: MaxSteps) -> Move {
  claim succeeds == saved.tablets.is_latest(session)

  // A newer session may have changed the holdings since this one confirmed its batch.
  saved.tablets.check_is_current(session)
  planned = saved.plan_for(session.rep, ordered)
  Move {
    session,
    max_steps,
    edition: saved.catalog.edition,
    ordered,
    last_batch: saved.tablets.confirmed_by(session.rep),
    sent: 0,
    batch_end: batches.next_size(planned.steps, max_steps),
    plan: planned,
  }
}

// Returns false if anything that the plan rests on has changed.
pub fn Move.can_go_on(self, saved: State, ordered: [Id]) -> Bool {
  claim succeeds == saved.tablets.is_latest(@session)

  saved.tablets.check_is_current(@session)
  @last_batch == saved.tablets.confirmed_by(@session.rep)
    and @edition == saved.catalog.edition
    and @ordered == ordered
}

// Returns the steps to send next, which are none once the move is done.
pub fn Move.batch(self) -> [Step] { @plan.steps[@sent..@batch_end] }

// Saves the next batch as the tablet's offer, and returns its number.
pub fn Move.offer(self, edit saved: State) -> BatchNumber {
  saved.tablets.offer(@session, @batch())
}

// Records that the next batch was sent under this number.
pub fn Move.advance(edit self, number: BatchNumber) {
  @last_batch = number
  @sent = @batch_end
  @batch_end += batches.next_size(@plan.steps[@sent..], @max_steps)
}
