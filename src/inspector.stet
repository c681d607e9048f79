// Looks through tablets, one after another, for records with all that they need, up to date.
import ./moves { is_complete }
import ./records { Id, Name }
import ./state { State }

// Why a tablet doesn't hold a record completely: it lacks that record's current version, or it
// doesn't completely hold the link at this position.
type Gap = record | link(Size)

// An inspector is for one state of the saved data.
pub type Inspector {
  // The answers for this tablet, so a record that many customers share is looked up only once.
  verdicts: Map<Id, Bool> = Map(),

  // Each record's gap on the last tablet that had one. It only decides where to look first.
  last_gaps: Map<Id, Gap> = Map(),
}

pub fn Inspector.new() -> Inspector { Inspector {} }

pub fn Inspector.start_next_tablet(edit self) { @verdicts = Map() }

// Returns whether the tablet holds the record with all that it needs, up to date.
pub fn Inspector.holds_completely(edit self, saved: State, rep: Name, id: Id) -> Bool {
  proved require if saved.catalog.is_valid() { saved.catalog.has(id) }
  proved require @is_right_about(saved, rep)
  claim @is_right_about(saved, rep)
  claim if saved.catalog.is_valid() { result == is_complete(saved, rep, id, records.level_count) }

  if @verdicts.get(id) is some(verdict) { return verdict }

  // allow(may-not-terminate): each link leads to a lower kind, and there are four kinds.
  gap = @find_gap(saved, rep, id)
  if gap is some(found) { @last_gaps[id] = found }
  @verdicts[id] = gap is none
  gap is none
}

// A full search takes the links in order, and then the record itself. Tablets that are behind have
// mostly missed the same latest revision, so this one starts at the last tablet's gap, and comes
// back for what it skipped. That makes about one full search for them all. The record can't simply
// go first, since reading a price list with thousands of links from every tablet is slow too.
fn Inspector.find_gap(edit self, saved: State, rep: Name, id: Id) -> Gap? {
  proved require if saved.catalog.is_valid() { saved.catalog.has(id) }
  proved require @is_right_about(saved, rep)
  claim @is_right_about(saved, rep)
  claim if saved.catalog.is_valid() {
    (result is none) == is_complete(saved, rep, id, records.level_count)
  }

  proof if saved.catalog.is_valid() { depth_is_enough(saved, rep, id, records.level_count) }
  version = saved.catalog.version_of(id)
  links = version.links
  skipped = match @last_gaps.get(id) {
    none => 0
    some(:link(at)) => at
    some(:record) => links.size
  }

  if @first_incomplete(saved, rep, links[skipped..]) is some(at) { return :link(skipped + at) }
  if not saved.tablets.holds_version(rep, id, version) { return :record }
  if @first_incomplete(saved, rep, links[..skipped]) is some(at) { return :link(at) }
  none
}

// Returns the position of the first of these records that the tablet doesn't hold completely.
fn Inspector.first_incomplete(edit self, saved: State, rep: Name, ids: [Id]) -> Size? {
  proved require if saved.catalog.is_valid() {
    every id in ids { saved.catalog.has(id) }
  }

  proved require @is_right_about(saved, rep)
  claim @is_right_about(saved, rep)
  claim if saved.catalog.is_valid() {
    (result is none) == every id in ids { is_complete(saved, rep, id, records.level_count) }
  }

  for at, id in ids {
    if not @holds_completely(saved, rep, id) { return at }
  }

  none
}

// ## For proofs

pub spec fn Inspector.is_right_about(self, saved: State, rep: Name) -> Bool {
  if saved.catalog.is_valid() {
    every id, verdict in @verdicts { verdict == is_complete(saved, rep, id, records.level_count) }
  }
}

// Links lead to lower kinds, so following them any further than this finds nothing more.
proof fn depth_is_enough(saved: State, rep: Name, id: Id, depth: Int) {
  require saved.catalog.is_valid() and depth > records.level_of(id)
  claim is_complete(saved, rep, id, depth) == is_complete(saved, rep, id, depth + 1)
  decreases depth

  if saved.catalog.versions.row(id) is some(version) {
    prove every link in version.links {
      is_complete(saved, rep, link, depth - 1) == is_complete(saved, rep, link, depth)
    } by {
      depth_is_enough(saved, rep, link, depth - 1)
    }
  }
}
