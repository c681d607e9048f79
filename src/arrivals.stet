// Makes a redraw, which needn't wait for a customer that has already arrived on a new tablet.
import ./catalog { Redraw }
import ./moves { is_complete }
import ./records { Id, Name, Versions }
import ./state { State }
import ./working_set

// The tablet has confirmed the customer and all that it needs, up to date, and hasn't let it go.
spec fn already_has(saved: State, rep: Name, id: Id) -> Bool {
  is_complete(saved, rep, id, records.level_count) and not saved.tablets.may_have_removed(rep, id)
}

spec fn works(saved: State, known_reps: Set<Text>, rep: Name) -> Bool {
  known_reps.has(rep) and not saved.tablets.stands_refused(rep)
}

// Someone who would list the customer after the redraw already has it, on a tablet that works.
spec fn has_arrived(saved: State, redraw: Redraw, known_reps: Set<Text>, id: Id) -> Bool {
  any owner: Name {
    saved.catalog.would_list(redraw, owner, id)
      and works(saved, known_reps, owner)
      and already_has(saved, owner, id)
  }
}

// `known_reps` is those who have a tablet token.
pub fn make_redraw(edit saved: State, redraw: Redraw, known_reps: Set<Text>) {
  spec before = old saved

  claim identical(saved.tablets, before.tablets)
  claim if fails { identical(saved, before) }

  // A customer that's taken away is leaving unless it has arrived. Earlier covers aren't judged.
  claim if succeeds and before.is_valid() {
    every rep: Name {
      every id: Id {
        saved.catalog.leaving(rep).has(id)
          == if before.catalog.would_take(redraw, rep, id) {
            not has_arrived(before, redraw, known_reps, id)
          } else {
            before.catalog.leaving(rep).has(id) and not saved.catalog.territory(rep).has(id)
          }
      }
    }
  }

  // Nobody is let off a customer unless someone who now lists it has it on a tablet that works.
  claim if before.is_valid() {
    every rep: Name {
      every id: Id {
        if before.catalog.entrusts(rep, id) and not saved.catalog.entrusts(rep, id) {
          any owner: Name {
            saved.catalog.territory(owner).has(id)
              and known_reps.has(owner)
              and not before.tablets.stands_refused(owner)
              and already_has(before, owner, id)
          }
        }
      }
    }
  }

  saved.catalog.redraw(redraw, known_reps, arrived_customers(saved, redraw, known_reps))
}

// Returns the customers that the redraw takes from someone, and that a new representative has.
fn arrived_customers(saved: State, redraw: Redraw, known_reps: Set<Text>) -> Set<Id> {
  claim if saved.catalog.is_valid() {
    every id: Id {
      result.has(id)
        == ((any rep: Name { saved.catalog.would_take(redraw, rep, id) })
          and has_arrived(saved, redraw, known_reps, id))
    }
  }

  taken = saved.catalog.taken_by(redraw)
  var arrived = Set<Id>()
  owners = saved.catalog.possible_owners(taken, redraw)
    .filter(rep => known_reps.has(rep) and not saved.tablets.is_refused(rep))
  for rep in owners {
    invariant if saved.catalog.is_valid() {
      every id: Id {
        arrived.has(id)
          == (taken.has(id) and any owner in owners {
            not _rest.has(owner)
              and saved.catalog.would_list(redraw, owner, id)
              and already_has(saved, owner, id)
          })
      }
    }

    own = saved.catalog.customers_after(redraw, rep)
    arrived.extend(on_tablet(saved, rep, own.filter(id => taken.has(id) and not arrived.has(id))))
  }

  arrived
}

// Returns those of these customers that the tablet has with all that they need, up to date.
fn on_tablet(saved: State, rep: Name, customers: [Id]) -> List<Id> {
  proved require if saved.catalog.is_valid() {
    every id in customers { saved.catalog.has(id) }
  }

  claim if saved.catalog.is_valid() {
    every id: Id {
      result.has(id) == (customers.has(id) and already_has(saved, rep, id))
    }
  }

  // It may have applied a removal and not said so yet. A customer is removed before what it needs.
  in_doubt = saved.tablets.unanswered_removals(rep)
  held = customers.filter(id => saved.tablets.holds(rep, id) and not in_doubt.has(id))

  prove every id: Id {
    held.has(id)
      == (customers.has(id)
        and saved.tablets.held(rep, id) is not none
        and not saved.tablets.may_have_removed(rep, id))
  }

  complete = complete_records(saved, rep, working_set.of(saved.catalog, held))
  held.filter(id => complete.has(id))
}

// Returns the records of a working set that the tablet holds with all that they need, up to date.
fn complete_records(saved: State, rep: Name, needed: Versions) -> Set<Id> {
  proved require working_set.is_current(needed, saved.catalog)
    and working_set.links_come_first(needed)
  claim if saved.catalog.is_valid() {
    every id: Id {
      result.has(id) == (needed.has(id) and is_complete(saved, rep, id, records.level_count))
    }
  }

  // Each record comes after its links, so one that many customers share is looked up only once.
  var complete = Set<Id>()
  for id, version in needed {
    invariant if saved.catalog.is_valid() {
      every other: Id {
        complete.has(other)
          == (needed.has(other)
            and not _rest.has(other)
            and is_complete(saved, rep, other, records.level_count))
      }
    }

    proof if saved.catalog.is_valid() { depth_is_enough(saved, rep, id, records.level_count) }
    if version.links.all(link => complete.has(link))
        and saved.tablets.holds_version(rep, id, version) {
      complete.add(id)
    }
  }

  complete
}

// Links lead to lower kinds, so following them any further than this finds nothing more.
proof fn depth_is_enough(saved: State, rep: Name, id: Id, depth: Int) {
  require saved.catalog.is_valid() and depth > records.level_of(id)
  claim is_complete(saved, rep, id, depth) == is_complete(saved, rep, id, depth + 1)
  decreases depth

  if saved.catalog.versions.row(id) is some(version) {
    prove every link in version.links {
      is_complete(saved, rep, link, depth - 1) == is_complete(saved, rep, link, depth)
    } by {
      depth_is_enough(saved, rep, link, depth - 1)
    }
  }
}
