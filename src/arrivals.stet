// Makes a redraw, which needn't wait for a customer that has already arrived on a new tablet.
import ./catalog { Redraw }
import ./inspector { Inspector }
import ./moves { is_complete }
import ./records { Id, Name }
import ./state { State }

// The tablet has confirmed the customer and all that it needs, up to date, and hasn't let it go.
spec fn already_has(saved: State, rep: Name, id: Id) -> Bool {
  is_complete(saved, rep, id, records.level_count) and not saved.tablets.may_have_removed(rep, id)
}

spec fn works(saved: State, reps_with_tokens: Set<Text>, rep: Name) -> Bool {
  reps_with_tokens.has(rep) and not saved.tablets.stands_refused(rep)
}

// Someone who would list the customer after the redraw already has it, on a tablet that works.
spec fn has_arrived(saved: State, redraw: Redraw, reps_with_tokens: Set<Text>, id: Id) -> Bool {
  any owner: Name {
    saved.catalog.would_list(redraw, owner, id)
      and works(saved, reps_with_tokens, owner)
      and already_has(saved, owner, id)
  }
}

pub fn make_redraw(edit saved: State, redraw: Redraw, reps_with_tokens: Set<Text>) {
  spec before = old saved

  claim identical(saved.tablets, before.tablets)
  claim if fails { identical(saved, before) }

  // A customer that's taken away is leaving unless it has arrived. Earlier covers aren't judged.
  claim if succeeds and before.is_valid() {
    every rep: Name {
      every id: Id {
        saved.catalog.leaving(rep).has(id)
          == if before.catalog.would_take(redraw, rep, id) {
            not has_arrived(before, redraw, reps_with_tokens, id)
          } else {
            before.catalog.leaving(rep).has(id) and not saved.catalog.territory(rep).has(id)
          }
      }
    }
  }

  // Nobody is let off a customer unless someone who now lists it has it on a tablet that works.
  claim if before.is_valid() {
    every rep: Name {
      every id: Id {
        if before.catalog.entrusts(rep, id) and not saved.catalog.entrusts(rep, id) {
          any owner: Name {
            saved.catalog.territory(owner).has(id)
              and reps_with_tokens.has(owner)
              and not before.tablets.stands_refused(owner)
              and already_has(before, owner, id)
          }
        }
      }
    }
  }

  saved.catalog.redraw(redraw, reps_with_tokens, arrived_customers(saved, redraw, reps_with_tokens))
}

// Returns the customers that the redraw takes from someone, and that a new representative has.
fn arrived_customers(saved: State, redraw: Redraw, reps_with_tokens: Set<Text>) -> Set<Id> {
  claim if saved.catalog.is_valid() {
    every id: Id {
      result.has(id)
        == ((any rep: Name { saved.catalog.would_take(redraw, rep, id) })
          and has_arrived(saved, redraw, reps_with_tokens, id))
    }
  }

  taken = saved.catalog.taken_by(redraw)
  var arrived = Set<Id>(), inspector = Inspector()
  owners = saved.catalog.possible_owners(taken, redraw)
    .filter(rep => reps_with_tokens.has(rep) and not saved.tablets.is_refused(rep))
  for rep in owners {
    invariant if saved.catalog.is_valid() {
      every id: Id {
        arrived.has(id)
          == (taken.has(id) and any owner in owners {
            not _rest.has(owner)
              and saved.catalog.would_list(redraw, owner, id)
              and already_has(saved, owner, id)
          })
      }
    }

    own = saved.catalog.customers_after(redraw, rep)
    awaited = own.filter(id => taken.has(id) and not arrived.has(id))
    arrived.extend(on_tablet(saved, rep, awaited, edit inspector))
  }

  arrived
}

// Returns those of these customers that the tablet has with all that they need, up to date.
fn on_tablet(saved: State, rep: Name, customers: [Id], edit inspector: Inspector) -> List<Id> {
  proved require if saved.catalog.is_valid() {
    every id in customers { saved.catalog.has(id) }
  }

  claim if saved.catalog.is_valid() {
    every id: Id {
      result.has(id) == (customers.has(id) and already_has(saved, rep, id))
    }
  }

  // It may have applied a removal and not said so yet. A customer is removed before what it needs.
  in_doubt = saved.tablets.unanswered_removals(rep)
  var found = List<Id>()
  inspector.start_next_tablet()
  for done, id in customers {
    invariant if saved.catalog.is_valid() {
      every other: Id {
        found.has(other) == (customers[..done].has(other) and already_has(saved, rep, other))
      }
    }

    if saved.tablets.holds(rep, id)
        and not in_doubt.has(id)
        and inspector.holds_completely(saved, rep, id) {
      found.push(id)
    }
  }

  found
}
