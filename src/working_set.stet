// Follows links through the catalog, to find the records that some customers need.
import ./catalog { Catalog }
import ./records { Id, Versions }

// Returns the customers and all that they require, in the order to send them. Each customer comes
// right after its own records, so on a slow line the first ones are usable early.
pub fn of(catalog: Catalog, customers: [Id]) -> Versions {
  proved require if catalog.is_valid() {
    every id in customers { catalog.has(id) }
  }

  claim is_for(customers, result, catalog)

  var found = Versions()
  for customer in customers { add_with_links(edit found, catalog, customer) }

  found
}

fn add_with_links(edit found: Versions, catalog: Catalog, id: Id) {
  proved require if catalog.is_valid() { catalog.has(id) }
  proved require is_current(found, catalog) and links_come_first(found)
  claim is_current(found, catalog) and links_come_first(found)
  claim found.has(id)
  claim every other, version in old found { found.get(other) == some(version) }
  claim every other, _ in found {
    (old found).has(other) or other == id or is_linked_to(found, other)
  }

  if found.has(id) { return }

  version = catalog.version_of(id)
  for done, link in version.links {
    invariant is_current(found, catalog) and links_come_first(found)
    invariant every earlier in version.links[..done] { found.has(earlier) }
    invariant every other, was in old found { found.get(other) == some(was) }
    invariant every other, _ in found {
      (old found).has(other) or version.links.has(other) or is_linked_to(found, other)
    }

    // allow(may-not-terminate): each link leads to a lower kind, and there are four kinds.
    add_with_links(edit found, catalog, link)
  }

  found[id] = version
}

pub spec fn is_for(customers: [Id], found: Versions, catalog: Catalog) -> Bool {
  is_current(found, catalog) and spans(customers, found)
}

// It has the customers and all that they require, by its own links.
pub spec fn spans(customers: [Id], found: Versions) -> Bool {
  (every id in customers { found.has(id) })
    and links_come_first(found)
    // Nothing is here without a reason.
    and (every id, _ in found { customers.has(id) or is_linked_to(found, id) })
}

pub spec fn is_current(found: Versions, catalog: Catalog) -> Bool {
  every id, version in found { catalog.versions.row(id) == some(version) }
}

// Each record's links are present too, and come before it.
pub spec fn links_come_first(found: Versions) -> Bool {
  every id, version in found {
    every link in version.links { comes_before(found, link, id) }
  }
}

pub spec fn comes_before(found: Versions, first: Id, second: Id) -> Bool {
  found.position(first) is some(a) and found.position(second) is some(b) and a < b
}

pub spec fn is_linked_to(found: Versions, id: Id) -> Bool {
  any _, version in found { version.links.has(id) }
}

// A set that has the customers, and the links of each of its records, has the whole working set.
pub proof fn is_least(customers: [Id], found: Versions, catalog: Catalog, slice: Set<Id>) {
  require is_for(customers, found, catalog) and every id in customers { slice.has(id) }
  require catalog.is_closed(slice)
  claim every id, _ in found { slice.has(id) }

  prove every id, _ in found { slice.has(id) } by {
    is_in_slice(id, customers, found, catalog, slice)
  }
}

proof fn is_in_slice(id: Id, customers: [Id], found: Versions, catalog: Catalog, slice: Set<Id>) {
  require is_for(customers, found, catalog) and every customer in customers { slice.has(customer) }
  require catalog.is_closed(slice) and found.has(id)
  claim slice.has(id)
  decreases found.size - (found.position(id) else 0)

  prove every other, version in found {
    if version.links.has(id) { slice.has(id) }
  } by {
    is_in_slice(other, customers, found, catalog, slice)
  }
}
