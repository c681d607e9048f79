// Makes a redraw, which needn't wait for a customer that has already arrived on a new tablet.
import ./catalog { Redraw }
import ./records { Id, Name }
import ./state { State }
import ./working_set

// `known_reps` is those who have a tablet token.
pub fn make_redraw(edit saved: State, redraw: Redraw, known_reps: Set<Text>) {
  saved.catalog.redraw(redraw, known_reps, arrived_customers(saved, redraw))
}

// Returns the customers that the redraw takes from someone, and that a new representative has.
fn arrived_customers(saved: State, redraw: Redraw) -> Set<Id> {
  taken = saved.catalog.taken_by(redraw)
  var arrived = Set<Id>()
  for rep in saved.catalog.possible_owners(taken, redraw) {
    own = saved.catalog.customers_after(redraw, rep)
    arrived.extend(on_tablet(saved, rep, own.filter(id => taken.has(id) and not arrived.has(id))))
  }

  arrived
}

// Returns those of these customers that the tablet has with all that they need, up to date.
fn on_tablet(saved: State, rep: Name, customers: [Id]) -> List<Id> {
  // It may have applied a removal and not said so yet. A customer is removed before what it needs.
  in_doubt = saved.tablets.unanswered_removals(rep)
  held = customers.filter(id => saved.tablets.holds(rep, id) and not in_doubt.has(id))

  // Each record comes after its links, so one that many customers share is looked up only once.
  var complete = Set<Id>()
  for id, version in working_set.of(saved.catalog, held) {
    if version.links.all(link => complete.has(link))
        and saved.tablets.holds_version(rep, id, version) {
      complete.add(id)
    }
  }

  held.filter(id => complete.has(id))
}
