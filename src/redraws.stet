// Replaces several territories at once.
part of catalog

// Each representative's whole new territory, in the order that the office named them.
pub type Redraw = Map<Name, List<Id>>

// `known_reps` is those who have a tablet token.
pub fn Catalog.redraw(edit self, redraw: Redraw, known_reps: Set<Text>) {
  for rep, customers in redraw {
    if not customers.is_empty() and not known_reps.has(rep) { fail Rejection.unknown_rep(rep) }
    @check_customers(customers)
  }

  if @orphans_of(redraw).min() is some(id) { fail Rejection.orphan(id) }
  for rep, customers in redraw { @assign(rep, customers) }
}

// Returns the customers that are in some territory, and would be left in none.
fn Catalog.orphans_of(self, redraw: Redraw) -> List<Id> {
  var before = Set<Id>(), after = Set<Id>()
  for rep, customers in redraw {
    before.extend(@customers_of(rep))
    after.extend(customers)
  }

  before.keys().filter(id => not after.has(id) and @owners_of(id).all(owner => redraw.has(owner)))
}

// Returns everyone whose own territory lists this customer, by name.
pub fn Catalog.owners_of(self, id: Id) -> List<Name> {
  @territories.all_with_key(it => it.customer, id).keys()
}
