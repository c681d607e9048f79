// Replaces several territories at once, and keeps track of the customers that are leaving each one.
part of catalog

// Each representative's whole new territory, in the order that the office named them.
pub type Redraw = Map<Name, List<Id>>

// `known_reps` is those who have a tablet token.
pub fn Catalog.redraw(edit self, redraw: Redraw, known_reps: Set<Text>) {
  for rep, customers in redraw {
    if not customers.is_empty() and not known_reps.has(rep) { fail Rejection.unknown_rep(rep) }
    @check_customers(customers)
  }

  if @orphans_of(redraw).min() is some(id) { fail Rejection.orphan(id) }
  for rep, customers in redraw {
    staying = Set.of(customers)
    leaving = (@customers_of(rep) + @customers_leaving(rep)).filter(id => not staying.has(id))
    @assign(rep, customers, leaving.sorted())
  }
}

// Returns the customers that are in some territory, and would be left in none.
fn Catalog.orphans_of(self, redraw: Redraw) -> List<Id> {
  var before = Set<Id>(), after = Set<Id>()
  for rep, customers in redraw {
    before.extend(@customers_of(rep))
    after.extend(customers)
  }

  before.keys().filter(id => not after.has(id) and @owners_of(id).all(owner => redraw.has(owner)))
}

// Returns everyone whose own territory lists this customer, by name.
pub fn Catalog.owners_of(self, id: Id) -> List<Name> {
  @territories.all_with_key(it => it.customer, id).keys()
}

pub fn Catalog.customers_leaving(self, rep: Name) -> List<Id> {
  @departures.get(rep)?.customers else []
}

pub fn Catalog.reps_with_departures(self) -> List<Name> { @departures.all().keys() }

// Returns those of this representative's own customers that are still leaving someone else.
pub fn Catalog.customers_arriving(self, rep: Name) -> List<Id> {
  // Each DONE and TERRITORY asks, so this has to be quick.
  if @departures.size() == 0 { return [] }

  @customers_of(rep).filter(id => @departures.count_by(it => it.customer, id) > 0)
}

// Records that this representative's tablet has all of their own customers.
pub fn Catalog.hand_over_to(edit self, rep: Name) {
  @stop_leaving(Set.of(@customers_arriving(rep)))
}

fn Catalog.stop_leaving(edit self, customers: Set<Id>) {
  if customers.is_empty() { return }

  for rep in @reps_with_departures() {
    leaving = @customers_leaving(rep)
    if leaving.any(id => customers.has(id)) {
      @set_leaving(rep, leaving.filter(id => not customers.has(id)))
    }
  }
}
