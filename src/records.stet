// What a record is: its id, its kind, the records that it requires, and a body of any bytes.
import sha256

// A record may only require those of a lower level. So links never form a cycle, and a chain of
// them has four records at most.
pub table Kind | level: Int {
  picture      | 0
  product      | 1
  price_list   | 2
  customer     | 3
}

// An id is a kind and a name, as in "customer/acme".
pub type Id = Text where is_id(it)

// The name of a record or a representative.
pub type Name = Text where is_name(it)

// One state of a record. It's known by its contents and not by a counter, so a record that's
// changed and then changed back is the same version as before.
pub data Version { links: List<Id>, body_size: BodySize, body_hash: [u8; 32] }

// A body, and the version that goes with it.
pub type Contents { pub readonly version: Version, pub readonly body: List<u8> }
  claim @version.describes(@body)

// Some records, each at one version, such as those on a tablet.
pub type Versions = Map<Id, Version>

pub type BodySize = Int where 0 <= it <= max_body_size

pub const level_count = Kind.all.size

const max_name_size = 64
pub const max_body_size = 4 << 20

fn is_id(text: Str) -> Bool {
  (kind, rest) = text.cut('/')
  Kind.from_name(kind) is not none and rest is some(name) and is_name(name)
}

fn is_name(text: Str) -> Bool {
  1 <= text.size <= max_name_size
    and text.bytes.all(c => c is 'a'..='z' | 'A'..='Z' | '0'..='9' | '-' | '_' | '.')
}

pub fn kind_of(id: Id) -> Kind {
  Kind.from_name(id.cut('/').0) else panic("an id begins with its kind")
}

pub fn level_of(id: Id) -> Int { kind_of(id).level }

pub fn may_require(id: Id, link: Id) -> Bool { level_of(link) < level_of(id) }

pub spec fn Version.describes(self, body: [u8]) -> Bool {
  @body_size == body.size and @body_hash == sha256.sha256(body)
}

// The order of the links doesn't matter, and nor do repeats.
pub fn Version.new(links: [Id], body: [u8]) -> Version {
  require body.size <= max_body_size
  claim result.describes(body)
  claim every id: Id { result.links.has(id) == links.has(id) }

  var distinct = links.sorted()
  distinct.dedup()
  Version { links: distinct, body_size: body.size, body_hash: sha256.sha256(body) }
}

pub fn Contents.new(links: [Id], take body: List<u8>) -> Contents {
  require body.size <= max_body_size
  claim result.body == body
  claim every id: Id { result.version.links.has(id) == links.has(id) }

  Contents { version: Version(links, body), body }
}
