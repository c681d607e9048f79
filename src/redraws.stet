// Replaces several territories at once, and keeps track of the customers that are leaving each one.
part of catalog

// Each representative's whole new territory, in the order that the office named them.
pub type Redraw = Map<Name, List<Id>>

// The most bytes in the ids that are leaving, counted once for everyone whom they're leaving.
// Ending one cover may rewrite all of them in a single change.
const max_leaving_size = 64 << 20

pub spec fn Catalog.leaving(self, rep: Name) -> [Id] {
  if @departures.row(rep) is some(row) { row.customers } else { [] }
}

// A customer that's leaving someone is in another's territory, and that one's DONE will end it.
spec fn Catalog.leaving_can_end(self) -> Bool {
  every rep: Name {
    every id in @leaving(rep) { not @territory(rep).has(id) and @is_listed(id) }
  }
}

// The customer is this representative's own, or is leaving them.
pub spec fn Catalog.entrusts(self, rep: Name, id: Id) -> Bool {
  @territory(rep).has(id) or @leaving(rep).has(id)
}

pub fn Catalog.is_entrusted_to(self, rep: Name, id: Id) -> Bool {
  claim result == @entrusts(rep, id)

  @owners_of(id).has(rep) or @departures.all_with_key(it => it.customer, id).keys().has(rep)
}

// ## Redrawing

// `arrived` is the customers that a new representative already has.
pub fn Catalog.redraw(edit self, redraw: Redraw, reps_with_tokens: Set<Text>, arrived: Set<Id>) {
  claim if (old self).is_valid() { @is_valid() }
  claim @changes_only_reps(old self)
  claim succeeds
    == ((every rep, customers in redraw {
      (customers.is_empty() or reps_with_tokens.has(rep)) and (old self).are_customers(customers)
    })
      and (every id: Id { not (old self).would_orphan(redraw, id) })
      and (old self).has_room_for(redraw, arrived, max_leaving_size))

  // It takes effect for everyone who's named, or for nobody.
  claim if fails { identical(self, old self) }
  claim every rep: Name { redraw.has(rep) or @has_same_lists(rep, old self) }
  claim if succeeds {
    every rep, customers in redraw { @was_redrawn(rep, customers, arrived, old self) }
  }

  // Nobody loses a customer outright unless it has arrived, and none loses its last representative.
  claim every rep: Name {
    every id: Id {
      if (old self).entrusts(rep, id) { @entrusts(rep, id) or arrived.has(id) }
    }
  }

  claim every id: Id {
    if (old self).is_listed(id) { @is_listed(id) }
  }

  for rep, customers in redraw {
    if not customers.is_empty() and not reps_with_tokens.has(rep) {
      fail Rejection.unknown_rep(rep)
    }

    @check_customers(customers)
  }

  if @orphans_of(redraw).min() is some(id) { fail Rejection.orphan(id) }
  if not @has_room_for(redraw, arrived, max_leaving_size) { fail Rejection.too_much_leaving }
  @assign_all(redraw, arrived)
}

// An earlier build's data may be over the limit, so a redraw that adds nothing is always allowed.
fn Catalog.has_room_for(self, redraw: Redraw, arrived: Set<Id>, limit: Size) -> Bool {
  var growth = 0
  for rep, customers in redraw {
    growth += size_of(@leaving_after(rep, customers, arrived)) - @size_leaving(rep)
  }

  growth <= 0 or @reps_being_left().sum(rep => @size_leaving(rep)) + growth <= limit
}

fn Catalog.size_leaving(self, rep: Name) -> Int {
  @departures.read(rep, row => size_of(row.customers)) else 0
}

fn size_of(ids: [Id]) -> Int { ids.sum(id => id.size) }

// Returns the customers that would be leaving this representative, if given just `customers`.
fn Catalog.leaving_after(self, rep: Name, customers: [Id], arrived: Set<Id>) -> List<Id> {
  claim every id: Id {
    result.has(id)
      == (not customers.has(id)
        and (@leaving(rep).has(id) or (@territory(rep).has(id) and not arrived.has(id))))
  }

  staying = Set.of(customers)
  awaited = @customers_of(rep).filter(id => not arrived.has(id))
  (awaited + @customers_leaving(rep)).filter(id => not staying.has(id))
}

fn Catalog.assign_all(edit self, redraw: Redraw, arrived: Set<Id>) {
  claim @changes_only_reps(old self)
  claim every rep: Name {
    if redraw.get(rep) is some(customers) {
      @was_redrawn(rep, customers, arrived, old self)
    } else {
      @has_same_lists(rep, old self)
    }
  }

  for rep, customers in redraw {
    invariant @changes_only_reps(old self)
    invariant every other: Name {
      if redraw.get(other) is some(listed) and not _rest.has(other) {
        @was_redrawn(other, listed, arrived, old self)
      } else {
        @has_same_lists(other, old self)
      }
    }

    @assign(rep, customers, @leaving_after(rep, customers, arrived).sorted())
    prove @was_redrawn(rep, customers, arrived, old self)
  }
}

// The territory is just these customers. The others that it was losing are still leaving it, and so
// are those that it had, unless they've arrived.
spec fn Catalog.was_redrawn(
  self,
  rep: Name,
  customers: [Id],
  arrived: Set<Id>,
  before: Catalog,
) -> Bool {
  every id: Id {
    @territory(rep).has(id) == customers.has(id)
      and @leaving(rep).has(id)
        == (not customers.has(id)
          and (before.leaving(rep).has(id)
            or (before.territory(rep).has(id) and not arrived.has(id))))
  }
}

// The redraw would take the customer from this representative's own list.
pub spec fn Catalog.would_take(self, redraw: Redraw, rep: Name, id: Id) -> Bool {
  @territory(rep).has(id) and not @would_list(redraw, rep, id)
}

pub spec fn Catalog.would_list(self, redraw: Redraw, rep: Name, id: Id) -> Bool {
  if redraw.get(rep) is some(customers) { customers.has(id) } else { @territory(rep).has(id) }
}

pub fn Catalog.taken_by(self, redraw: Redraw) -> Set<Id> {
  claim every id: Id {
    result.has(id) == any rep: Name { @would_take(redraw, rep, id) }
  }

  var taken = Set<Id>()
  for rep, customers in redraw {
    invariant every id: Id {
      taken.has(id) == any other: Name { not _rest.has(other) and @would_take(redraw, other, id) }
    }

    staying = Set.of(customers)
    taken.extend(@customers_of(rep).filter(id => not staying.has(id)))
  }

  taken
}

// Returns everyone who might list one of these customers after the redraw.
pub fn Catalog.possible_owners(self, customers: Set<Id>, redraw: Redraw) -> Set<Name> {
  claim every id in customers {
    every rep: Name {
      if @would_list(redraw, rep, id) { result.has(rep) }
    }
  }

  var owners = Set.of(redraw.keys())
  for id in customers { owners.extend(@owners_of(id)) }
  owners
}

pub fn Catalog.customers_after(self, redraw: Redraw, rep: Name) -> List<Id> {
  claim every id: Id { result.has(id) == @would_list(redraw, rep, id) }

  redraw.get(rep) else @customers_of(rep)
}

spec fn Catalog.would_orphan(self, redraw: Redraw, id: Id) -> Bool {
  @is_listed(id) and every rep: Name {
    if redraw.get(rep) is some(customers) {
      not customers.has(id)
    } else {
      not @territory(rep).has(id)
    }
  }
}

// Returns the customers that are in some territory, and would be left in none.
fn Catalog.orphans_of(self, redraw: Redraw) -> List<Id> {
  claim every id: Id { result.has(id) == @would_orphan(redraw, id) }

  var before = Set<Id>(), after = Set<Id>()
  for rep, customers in redraw {
    invariant every id: Id {
      before.has(id)
        == any other, _ in redraw { not _rest.has(other) and @territory(other).has(id) }
    }

    invariant every id: Id {
      after.has(id) == any other, listed in redraw { not _rest.has(other) and listed.has(id) }
    }

    before.extend(@customers_of(rep))
    after.extend(customers)
  }

  prove every id: Id {
    if @would_orphan(redraw, id) { before.has(id) and not after.has(id) }
  }

  before.keys().filter(id => not after.has(id) and @names_every_owner(redraw, id))
}

fn Catalog.names_every_owner(self, redraw: Redraw, id: Id) -> Bool {
  claim result == every rep: Name { redraw.has(rep) or not @territory(rep).has(id) }

  @owners_of(id).all(owner => redraw.has(owner))
}

// Returns everyone whose own territory lists this customer, by name.
pub fn Catalog.owners_of(self, id: Id) -> List<Name> {
  claim every rep: Name { result.has(rep) == @territory(rep).has(id) }

  @territories.all_with_key(it => it.customer, id).keys()
}

// ## Handing over

pub fn Catalog.customers_leaving(self, rep: Name) -> List<Id> {
  claim result == @leaving(rep)

  @departures.get(rep)?.customers else []
}

// Returns everyone whom some customer is leaving.
pub fn Catalog.reps_being_left(self) -> List<Name> {
  claim every rep: Name { result.has(rep) or @leaving(rep).is_empty() }

  @departures.all().keys()
}

pub fn Catalog.own_customers_leaving_others(self, rep: Name) -> List<Id> {
  claim every id: Id {
    result.has(id) == (@territory(rep).has(id) and any other: Name { @leaving(other).has(id) })
  }

  // Each DONE and TERRITORY asks, so this has to be quick.
  if @departures.size() == 0 { return [] }

  @customers_of(rep).filter(id => @is_leaving_anyone(id))
}

fn Catalog.is_leaving_anyone(self, id: Id) -> Bool {
  claim result == any rep: Name { @leaving(rep).has(id) }

  @departures.count_by(it => it.customer, id) > 0
}

// Records that this representative's tablet has all of their own customers.
pub fn Catalog.hand_over_to(edit self, rep: Name) {
  claim if (old self).is_valid() { @is_valid() }
  claim @changes_only_reps(old self) and @was_handed_over(rep, old self)

  @stop_leaving(Set.of(@own_customers_leaving_others(rep)))
}

// Just this representative's own customers have stopped leaving, and no territory has changed.
pub spec fn Catalog.was_handed_over(self, rep: Name, before: Catalog) -> Bool {
  every other: Name {
    @territory(other) == before.territory(other) and every id: Id {
      @leaving(other).has(id) == (before.leaving(other).has(id) and not @territory(rep).has(id))
    }
  }
}

fn Catalog.stop_leaving(edit self, customers: Set<Id>) {
  claim @changes_only_reps(old self) and identical(@territories, old @territories)
  claim every rep: Name {
    every id: Id {
      @leaving(rep).has(id) == ((old self).leaving(rep).has(id) and not customers.has(id))
    }
  }

  if customers.is_empty() { return }

  reps = @reps_being_left()
  for done, rep in reps {
    invariant @changes_only_reps(old self) and identical(@territories, old @territories)
    invariant every other: Name {
      every id: Id {
        @leaving(other).has(id)
          == ((old self).leaving(other).has(id)
            and not (reps[..done].has(other) and customers.has(id)))
      }
    }

    leaving = @customers_leaving(rep)
    if leaving.any(id => customers.has(id)) {
      @set_leaving(rep, leaving.filter(id => not customers.has(id)))
      @note(:territory(rep))
    }
  }
}
