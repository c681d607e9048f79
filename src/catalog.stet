// The wholesaler's catalog and territories. Only this module can change them, and it never lets a
// link dangle.
import server/store
import ./records { Id, Name, Version }
import ./rejection { Rejection }

data Body { bytes: List<u8> }
data Territory { customers: List<Id> }

pub data VersionIndexes { link: store.Index<Id> }

pub VersionIndexes is store.Indexes<Id, Version> {
  fn add_keys(edit self, _id: Id, version: Version) {
    for link in version.links { @link.add(link) }
  }
}

data TerritoryIndexes { customer: store.Index<Id> }

TerritoryIndexes is store.Indexes<Name, Territory> {
  fn add_keys(edit self, _rep: Name, territory: Territory) {
    for customer in territory.customers { @customer.add(customer) }
  }
}

pub type Catalog {
  pub readonly edition: Int = 0,  // This goes up with each change, which makes older plans void.
  pub readonly versions: store.Table<Id, Version, store.InMemory, VersionIndexes> = store.Table(),
  bodies: store.Table<Id, Body, store.OnDisk> = store.Table(),  // Pictures would fill the memory.
  territories: store.Table<Name, Territory, store.InMemory, TerritoryIndexes> = store.Table(),
}

pub Catalog is store.Tables

pub fn Catalog.new() -> Catalog { Catalog {} }

pub type PutOutcome = added | revised | unchanged

pub fn Catalog.put(edit self, id: Id, version: Version, body: [u8]) -> PutOutcome {
  for link in version.links {
    if not records.may_require(id, link) { fail Rejection.bad_link(link) }
    if not @versions.has(link) { fail Rejection.missing(link) }
  }

  previous = @versions.get(id)
  if previous == some(version) { return :unchanged }

  @versions.put(id, version)
  @bodies.put(id, Body { bytes: body })
  @edition += 1
  if previous is none { :added } else { :revised }
}

pub fn Catalog.delete(edit self, id: Id) {
  if not @versions.has(id) { fail Rejection.missing(id) }
  if @is_in_use(id) { fail Rejection.in_use(id) }

  @versions.remove(id)
  @bodies.remove(id)
  @edition += 1
}

fn Catalog.is_in_use(self, id: Id) -> Bool {
  @versions.count_by(it => it.link, id) > 0 or @territories.count_by(it => it.customer, id) > 0
}

// Replaces a representative's whole territory.
pub fn Catalog.set_territory(edit self, rep: Name, customers: [Id]) {
  for id in customers {
    if records.kind_of(id) is not :customer { fail Rejection.bad_link(id) }
    if not @versions.has(id) { fail Rejection.missing(id) }
  }

  if customers.is_empty() {
    @territories.remove(rep)
  } else {
    @territories.put(rep, Territory { customers: Set.of(customers).into_list() })
  }

  @edition += 1
}

pub fn Catalog.customers_of(self, rep: Name) -> List<Id> {
  @territories.get(rep)?.customers else []
}

pub fn Catalog.body_of(self, id: Id, version: Version) -> List<u8> {
  require @versions.get(id) == some(version)

  body = @bodies.get(id) else panic("every record has a body")
  body.bytes
}
