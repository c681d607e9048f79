// The saved data, and the one way to change it.
import backoff
import error
import server/marks
import server/rules
import server/saved_state
import server/store
import ./catalog { Catalog }
import ./plan { Plan }
import ./records { Id, Name }
import ./rejection { Rejection }
import ./tablets { Tablets }
import ./working_set

pub type State { pub catalog: Catalog = Catalog(), pub tablets: Tablets = Tablets() }

pub State is store.Tables

pub const database = saved_state.Database<State>.new()

pub State is saved_state.Stored {
  // These are proved for every change, including any that's added later. They never run.
  fn rules(before: State, after: State, edit _tx: saved_state.Tx) {
    proved require if before.is_valid() { after.is_valid() and after.follows(before) }
  }
}

pub spec fn State.is_valid(self) -> Bool { @catalog.is_valid() and @tablets.is_valid() }

pub spec fn State.follows(self, earlier: State) -> Bool {
  @catalog.follows(earlier.catalog) and @tablets.follows(earlier.tablets)
}

pub proof fn new_state_is_valid() { claim State {}.is_valid() and State {}.tablets.are_whole() }

// So what the rules say of one change holds across any number of them.
pub proof fn following_is_transitive(first: State, second: State, third: State) {
  require second.follows(first) and third.follows(second)
  claim third.follows(first)
}

// The customer is leaving this representative, and their tablet holds it.
pub spec fn State.is_covering(self, rep: Name, id: Id) -> Bool {
  @catalog.leaving(rep).has(id) and @tablets.held(rep, id) is not none
}

// The customers that count as this representative's territory.
pub spec fn State.carried(self, rep: Name) -> [Id] {
  claim every id: Id {
    result.has(id) == (@catalog.territory(rep).has(id) or @is_covering(rep, id))
  }

  @catalog.territory(rep) + @catalog.leaving(rep).filter(id => @is_covering(rep, id))
}

// Returns the customers that are leaving this representative and are on their tablet, by id.
pub fn State.covered_by(self, rep: Name) -> List<Id> {
  claim every id: Id { result.has(id) == @is_covering(rep, id) }

  @catalog.customers_leaving(rep).filter(id => @tablets.holds(rep, id))
}

// Returns each covered customer with whoever covers it, sorted.
pub fn State.covers(self) -> List<(Id, Name)> {
  claim every cover: (Id, Name) { result.has(cover) == @is_covering(cover.1, cover.0) }

  var covers = List<(Id, Name)>()
  reps = @catalog.reps_being_left()
  for done, rep in reps {
    invariant every cover: (Id, Name) {
      covers.has(cover) == (reps[..done].has(cover.1) and @is_covering(cover.1, cover.0))
    }

    covers.append(@covered_by(rep).map(id => (copy id, copy rep)))
  }

  covers.sort()
  covers
}

// Plans what's left of a tablet's move, from its last confirmed batch.
pub fn State.plan_for(self, rep: Name, ordered: [Id]) -> Plan {
  claim every id: Id { result.held.get(id) == @tablets.held(rep, id) }
  claim working_set.is_for(@carried(rep), result.wanted, @catalog)
  claim result.ordered == ordered
  claim result.is_sound()
  claim before plan.make(start, _, _) {
    if @tablets.are_whole() { plan.is_whole(start) }
  }

  wanted = working_set.of(@catalog, @catalog.customers_of(rep) + @covered_by(rep))
  held = @tablets.held_by(rep)

  // Whole holdings pass the check in `plan.make`.
  proof if @tablets.are_whole() { tablets.can_be_planned_from(@tablets, rep, held) }
  plan.make(held, wanted, ordered)
}

// Calls `work` with the latest state. A busy store may drop that after a second, while `work` waits
// its turn to read it. `work` is then called again with a newer one, so it has to be safe to
// repeat.
pub fn with_snapshot<T: Owned, E>(work: fn(Frozen<State>) -> T fails E | error.Error) -> T {
  var retries = backoff.Backoff()
  loop {
    return work(database.state()) catch error.Error(failure) {
      if failure.status == 503 and retries.wait() { continue }
      fail failure
    }
  }
}

pub fn read<T: Copy + Owned>(report: pure fn(State) -> T fails Rejection allowing marks.Rows) -> T {
  with_snapshot(snapshot => store.read_state(copy snapshot, report))
}

type Outcome<T: Copy + Owned> = saved(T) | refused(Rejection)

// Returns once the edits are on disk. If `make_edits` fails, none of them is saved.
pub fn change<T: Copy + Owned>(
  make_edits: pure fn(edit State) -> T fails Rejection allowing marks.Rows,
) -> T {
  // The store only passes on its own type of failure, so a rejection leaves it as a value.
  outcome = database.change(rules.no_caller(), (draft, tx) => {
    Outcome<T>.saved(make_edits(edit draft)) catch rejection {
      tx.rollback()
      Outcome<T>.refused(rejection)
    }
  })

  match outcome {
    :saved(value) => value
    :refused(rejection) => fail rejection
  }
}
