// The wholesaler's catalog. Only this module can change it, and it never lets a link dangle.
import server/store
import ./records { Id, Version }
import ./rejection { Rejection }

data Body { bytes: List<u8> }

pub type Catalog {
  pub readonly versions: store.Table<Id, Version> = store.Table(),
  bodies: store.Table<Id, Body, store.OnDisk> = store.Table(),  // Pictures would fill the memory.
}

pub Catalog is store.Tables

pub fn Catalog.new() -> Catalog { Catalog {} }

pub type PutOutcome = added | revised | unchanged

pub fn Catalog.put(edit self, id: Id, version: Version, body: [u8]) -> PutOutcome {
  for link in version.links {
    if not records.may_require(id, link) { fail Rejection.bad_link(link) }
    if not @versions.has(link) { fail Rejection.missing(link) }
  }

  previous = @versions.get(id)
  if previous == some(version) { return :unchanged }

  @versions.put(id, version)
  @bodies.put(id, Body { bytes: body })
  if previous is none { :added } else { :revised }
}
