// Parses the lines that clients send. README.md describes the protocol.
import ./catalog { Redraw }
import ./records { BodySize, Id, Name }
import ./rejection { Rejection }
import ./tablets { BatchNumber }

pub const max_greeting_size = 1_024
pub const max_line_size = 4 << 20  // This has room for 50,000 of the longest ids.

pub type Greeting = office(token: Text) | tablet(token: Text)

pub type OfficeRequest =
  | put(id: Id, body_size: BodySize, links: List<Id>)
  | delete(id: Id)
  | territory(rep: Name, customers: List<Id>)
  | redraw(Redraw)
  | preview(Redraw)
  | status(rep: Name)
  | covers

pub data SyncRequest {
  session: Int,
  applied: BatchNumber,  // The last batch that the tablet applied.
  ordered: List<Id>,     // The records that its unsent orders refer to.
}

pub fn parse_greeting(line: [u8]) -> Greeting {
  match split_words(line)[..] {
    ["OFFICE", token] => :office(token)
    ["TABLET", token] => :tablet(token)
    else => fail Rejection.malformed
  }
}

pub fn parse_office_request(line: [u8]) -> OfficeRequest {
  claim if succeeds {
    match result {
      :put(_, _, links) => ends_with_ids(line, 3, links)
      :territory(_, customers) => ends_with_ids(line, 2, customers)
      :delete(_) | :redraw(_) | :preview(_) | :status(_) | :covers => true
    }
  }

  words = split_words(line)
  match words[..] {
    ["PUT", id, size, ..] => :put(parse_id(id), parse_body_size(size), parse_ids(words[3..]))
    ["DELETE", id] => :delete(parse_id(id))
    ["TERRITORY", rep, ..] => :territory(parse_name(rep), parse_ids(words[2..]))
    ["REDRAW", ..] => :redraw(parse_redraw(words[1..]))
    ["PREVIEW", ..] => :preview(parse_redraw(words[1..]))
    ["STATUS", rep] => :status(parse_name(rep))
    ["COVERS"] => :covers
    else => fail Rejection.malformed
  }
}

pub fn parse_sync(line: [u8]) -> SyncRequest {
  claim if succeeds { ends_with_ids(line, 3, result.ordered) }

  words = split_words(line)
  ["SYNC", session, applied, ..] = words[..] else fail Rejection.malformed
  SyncRequest {
    session: parse_number(session),
    applied: parse_number(applied),
    ordered: parse_ids(words[3..]),
  }
}

// `ids` is every word of the line from `start` on, in order. One that was dropped could cost an
// order or a customer a record that it needs.
spec fn ends_with_ids(line: [u8], start: Int, ids: [Id]) -> Bool {
  words = line.word_list()
  start >= 0
    and start + ids.size == words.size
    and every i, id in ids { id.bytes == words[start + i] }
}

// A word with no slash is a representative, and the ids that follow it are their territory.
fn parse_redraw(words: [Str]) -> Redraw {
  if words.is_empty() { fail Rejection.malformed }

  var redraw = Redraw(), start = 0
  for end in 1..=words.size {
    if end < words.size and words[end].has('/') { continue }

    rep = parse_name(words[start])
    if redraw.has(rep) { fail Rejection.malformed }
    redraw[rep] = parse_ids(words[start + 1..end])
    start = end
  }

  redraw
}

fn split_words(line: [u8]) -> List<Str> {
  text = line.utf8() else fail Rejection.malformed
  text.words().list()
}

fn parse_name(word: Str) -> Name { Name.of(word) else fail Rejection.malformed }

fn parse_id(word: Str) -> Id { Id.of(word) else fail Rejection.malformed }

fn parse_ids(words: [Str]) -> List<Id> { words.map(word => parse_id(word)) }

fn parse_number(word: Str) -> Int { word.parse_digits(10) else fail Rejection.malformed }

fn parse_body_size(word: Str) -> BodySize {
  BodySize.of(parse_number(word)) else fail Rejection.too_large
}
