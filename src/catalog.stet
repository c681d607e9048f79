// The wholesaler's catalog and territories. Only this module can change them, and it never lets a
// link dangle.
part redraws

import server/store
import ./records { Contents, Id, Name, Version }
import ./rejection { Rejection }

data Body { bytes: List<u8> }
data Territory { customers: List<Id> }

pub data VersionIndexes { link: store.Index<Id> }

pub VersionIndexes is store.Indexes<Id, Version> {
  fn add_keys(edit self, _id: Id, version: Version) {
    claim every link: Id {
      @link.has(link) == ((old @link).has(link) or version.links.has(link))
    }

    for link in version.links { @link.add(link) }
  }
}

data TerritoryIndexes { customer: store.Index<Id> }

TerritoryIndexes is store.Indexes<Name, Territory> {
  fn add_keys(edit self, _rep: Name, territory: Territory) {
    claim every id: Id {
      @customer.has(id) == ((old @customer).has(id) or territory.customers.has(id))
    }

    for customer in territory.customers { @customer.add(customer) }
  }
}

// What an edit changed. It's `body` if a record kept its links, and a territory includes the
// customers that are leaving it.
type Edit = record(Id) | territory(Name) | body(Id)

// A plan that's older than this many edits is made again, whatever they were.
pub const max_recent_edits = 10_000

pub type Catalog {
  pub readonly edition: Int = 0,  // This goes up with each edit.
  pub readonly versions: store.Table<Id, Version, store.InMemory, VersionIndexes> = store.Table(),
  bodies: store.Table<Id, Body, store.OnDisk> = store.Table(),  // Pictures would fill the memory.
  territories: store.Table<Name, Territory, store.InMemory, TerritoryIndexes> = store.Table(),

  // The customers that are leaving each representative: a redraw has taken them, and they haven't
  // been handed over yet. Each list is sorted. The name is part of the saved data's form.
  departures: store.Table<Name, Territory, store.InMemory, TerritoryIndexes> = store.Table(),

  // These are by the edition that each one made. Only plans need them, and those aren't saved.
  recent_edits: store.Table<Int, Edit, store.Unsaved> = store.Table(),
}

pub Catalog is store.Tables

pub fn Catalog.new() -> Catalog { Catalog {} }

// Every change is proved to keep this true (`State.rules`).
pub spec fn Catalog.is_valid(self) -> Bool {
  @links_are_whole()
    and @territories_are_whole()
    and @leaving_can_end()
    and @bodies_match()
    and @has_forgotten_old_edits()
}

spec fn Catalog.links_are_whole(self) -> Bool {
  every id: Id {
    if @versions.row(id) is some(version) {
      every link in version.links { @has(link) and records.may_require(id, link) }
    }
  }
}

spec fn Catalog.territories_are_whole(self) -> Bool {
  every rep: Name {
    every id in @territory(rep) { @has(id) and records.kind_of(id) is :customer }
  }
}

spec fn Catalog.bodies_match(self) -> Bool {
  every id: Id {
    if @versions.row(id) is some(version) {
      @bodies.row(id) is some(body) and version.describes(body.bytes)
    } else {
      @bodies.row(id) is none
    }
  }
}

// So memory doesn't grow with the number of edits.
spec fn Catalog.has_forgotten_old_edits(self) -> Bool {
  every edition: Int {
    if @recent_edits.row(edition) is not none { @edition - 10_000 < edition <= @edition }
  }
}

// A later catalog has a higher edition, unless it's the very same. It may forget an edit, but it
// never changes a record or a territory without noting that.
pub spec fn Catalog.follows(self, earlier: Catalog) -> Bool {
  (@edition > earlier.edition or identical(self, earlier))
    and (every edition: Int {
      if edition <= earlier.edition and @recent_edits.row(edition) is not none {
        @recent_edits.row(edition) == earlier.recent_edits.row(edition)
      }
    })
    and (every id: Id {
      if @has_not_had(:record(id), earlier.edition) {
        @links_of(id) == earlier.links_of(id)
          and (@was_revised(id, earlier.edition) or @versions.row(id) == earlier.versions.row(id))
      }
    })
    and (every rep: Name {
      if @has_not_had(:territory(rep), earlier.edition) {
        @territory(rep) == earlier.territory(rep) and @leaving(rep) == earlier.leaving(rep)
      }
    })
}

// Every edit after the edition `since` is remembered, and is some other one.
spec fn Catalog.has_not_had(self, change: Edit, since: Int) -> Bool {
  every edition: Int {
    if since < edition <= @edition { @recent_edits.row(edition) is some(made) and made != change }
  }
}

// Some edit after the edition `since` is forgotten, or gave this record a new body.
pub spec fn Catalog.was_revised(self, id: Id, since: Int) -> Bool {
  not @has_not_had(:body(id), since)
}

pub spec fn Catalog.links_of(self, id: Id) -> List<Id>? { @versions.row(id)?.links }

// No edit after the edition `since` was to this territory or these records, but for their bodies.
pub spec fn Catalog.has_left_alone(self, rep: Name, ids: Set<Id>, since: Int) -> Bool {
  @has_not_had(:territory(rep), since) and every id in ids { @has_not_had(:record(id), since) }
}

pub spec fn Catalog.has(self, id: Id) -> Bool { @versions.row(id) is not none }

// No link leads out of `slice`.
pub spec fn Catalog.is_closed(self, slice: Set<Id>) -> Bool {
  every id in slice {
    if @versions.row(id) is some(version) {
      every link in version.links { slice.has(link) }
    }
  }
}

pub spec fn Catalog.territory(self, rep: Name) -> [Id] {
  if @territories.row(rep) is some(territory) { territory.customers } else { [] }
}

pub type PutOutcome = added | revised | unchanged

pub fn Catalog.put(edit self, id: Id, contents: Contents) -> PutOutcome {
  claim if (old self).is_valid() { @is_valid() }
  claim @follows(old self)
  claim succeeds == every link in contents.version.links {
    (old self).has(link) and records.may_require(id, link)
  }

  claim if succeeds { @versions.row(id) == some(contents.version) }
  claim @changes_only_record(id, old self)

  Contents { version, body } = contents
  for link in version.links {
    if not records.may_require(id, link) { fail Rejection.bad_link(link) }
    if not @versions.has(link) { fail Rejection.missing(link) }
  }

  previous = @versions.get(id)
  if previous == some(version) { return :unchanged }

  @versions.put(id, version)
  @bodies.put(id, Body { bytes: body })
  @note(if previous is some(was) and was.links == version.links { :body(id) } else { :record(id) })
  if previous is none { :added } else { :revised }
}

pub fn Catalog.delete(edit self, id: Id) {
  claim if (old self).is_valid() { @is_valid() }
  claim @follows(old self)
  claim succeeds == ((old self).has(id) and not (old self).is_required(id))
  claim if succeeds { not @has(id) }
  claim @changes_only_record(id, old self)

  if not @versions.has(id) { fail Rejection.missing(id) }
  if @is_in_use(id) { fail Rejection.in_use(id) }

  @versions.remove(id)
  @bodies.remove(id)
  @note(:record(id))
}

spec fn Catalog.changes_only_record(self, id: Id, before: Catalog) -> Bool {
  identical(@territories, before.territories)
    and identical(@departures, before.departures)
    and every other: Id {
      other == id or @versions.row(other) == before.versions.row(other)
    }
}

spec fn Catalog.is_required(self, id: Id) -> Bool {
  (any other: Id {
    @versions.row(other) is some(version) and version.links.has(id)
  }) or @is_listed(id)
}

spec fn Catalog.is_listed(self, id: Id) -> Bool {
  any rep: Name { @territory(rep).has(id) }
}

fn Catalog.is_in_use(self, id: Id) -> Bool {
  claim result == @is_required(id)

  @versions.count_by(it => it.link, id) > 0 or @is_assigned(id)
}

fn Catalog.is_assigned(self, id: Id) -> Bool {
  claim result == @is_listed(id)

  @territories.count_by(it => it.customer, id) > 0
}

// Replaces a representative's whole territory, with no handover.
pub fn Catalog.set_territory(edit self, rep: Name, customers: [Id]) {
  claim if (old self).is_valid() { @is_valid() }
  claim @follows(old self)
  claim succeeds == every id in customers { @has(id) and records.kind_of(id) is :customer }
  claim if succeeds {
    every id: Id { @territory(rep).has(id) == customers.has(id) }
  }

  claim identical(@versions, old @versions)
  claim every other: Name {
    other == rep or @territory(other) == (old self).territory(other)
  }

  // Nothing is leaving this representative, and nothing that's left in no territory is leaving.
  claim if fails { identical(self, old self) }
  claim if succeeds and (old self).is_valid() {
    every other: Name {
      every id: Id {
        @leaving(other).has(id)
          == ((old self).leaving(other).has(id) and other != rep and @is_listed(id))
      }
    }
  }

  @check_customers(customers)
  at_risk = @own_customers_leaving_others(rep)
  @assign(rep, customers, leaving: [])
  orphans = Set.of(at_risk.filter(id => not @is_assigned(id)))
  prove every id: Id { orphans.has(id) == (at_risk.has(id) and not @is_listed(id)) }
  prove every id: Id {
    if (old self).is_listed(id) { @is_listed(id) or (old self).territory(rep).has(id) }
  }

  spec assigned = self
  @stop_leaving(orphans)
  prove every id: Id { @is_listed(id) == assigned.is_listed(id) }
}

fn Catalog.check_customers(self, customers: [Id]) {
  claim succeeds == @are_customers(customers)

  for id in customers {
    if records.kind_of(id) is not :customer { fail Rejection.bad_link(id) }
    if not @versions.has(id) { fail Rejection.missing(id) }
  }
}

spec fn Catalog.are_customers(self, ids: [Id]) -> Bool {
  every id in ids { @has(id) and records.kind_of(id) is :customer }
}

fn Catalog.assign(edit self, rep: Name, customers: [Id], leaving: [Id]) {
  claim @changes_only_reps(old self) and @leaving(rep) == leaving
  claim every id: Id { @territory(rep).has(id) == customers.has(id) }
  claim every other: Name { other == rep or @has_same_lists(other, old self) }

  if customers.is_empty() {
    @territories.remove(rep)
  } else {
    @territories.put(rep, Territory { customers: Set.of(customers).into_list() })
  }

  @set_leaving(rep, leaving)
  @note(:territory(rep))
}

fn Catalog.set_leaving(edit self, rep: Name, customers: [Id]) {
  if customers.is_empty() {
    @departures.remove(rep)
  } else {
    @departures.put(rep, Territory { customers })
  }
}

// Any changes to territories and leaving customers were noted, and the records are as they were.
spec fn Catalog.changes_only_reps(self, before: Catalog) -> Bool {
  @follows(before)
    and identical(@versions, before.versions)
    and identical(@bodies, before.bodies)
    and if before.has_forgotten_old_edits() { @has_forgotten_old_edits() }
}

spec fn Catalog.has_same_lists(self, rep: Name, before: Catalog) -> Bool {
  @territory(rep) == before.territory(rep) and @leaving(rep) == before.leaving(rep)
}

fn Catalog.note(edit self, change: Edit) {
  claim not @has_not_had(change, old @edition)

  @edition += 1
  @recent_edits.put(@edition, change)
  @recent_edits.remove(@edition - max_recent_edits)
}

// Returns whether this territory or the links of one of these records were edited after the edition
// `since`, or that's too long ago to tell.
pub fn Catalog.may_have_changed(self, rep: Name, ids: Set<Id>, since: Int) -> Bool {
  claim result == not @has_left_alone(rep, ids, since)

  for previous in since..@edition {
    change = @recent_edits.get(previous + 1) else return true
    match change {
      :record(id) => if ids.has(id) { return true }
      :territory(other) => if other == rep { return true }
      :body(_) => {}
    }
  }

  false
}

// Returns those of these records that it remembers giving a new body after the edition `since`.
pub fn Catalog.revised_among(self, ids: Set<Id>, since: Int) -> Set<Id> {
  claim every id: Id {
    result.has(id)
      == (ids.has(id) and any edition: Int {
        since < edition <= @edition and @recent_edits.row(edition) == some(:body(id))
      })
  }

  var revised = Set<Id>()
  for previous in since..@edition {
    invariant every id: Id {
      revised.has(id)
        == (ids.has(id) and any edition: Int {
          since < edition <= previous and @recent_edits.row(edition) == some(:body(id))
        })
    }

    if @recent_edits.get(previous + 1) is some(:body(id)) and ids.has(id) { revised.add(id) }
  }

  revised
}

pub fn Catalog.customers_of(self, rep: Name) -> List<Id> {
  claim result == @territory(rep)

  @territories.get(rep)?.customers else []
}

pub fn Catalog.body_of(self, id: Id, version: Version) -> List<u8> {
  require @versions.get(id) == some(version)
  claim if @is_valid() { version.describes(result) }

  body = @bodies.get(id) else @is_damaged("every record has a body")
  body.bytes
}

pub fn Catalog.version_of(self, id: Id) -> Version {
  proved require if @is_valid() { @has(id) }

  @versions.get(id) else @is_damaged("the catalog has no dangling links")
}

// Each caller has to prove that it can't get here with a valid catalog.
fn Catalog.is_damaged(self, broken_rule: Str) -> never {
  proved require not @is_valid()

  panic("this doesn't hold: {broken_rule}")
}
