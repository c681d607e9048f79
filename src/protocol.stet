// Parses the lines that clients send. README.md describes the protocol.
import ./records { Id }
import ./rejection { Rejection }

pub const max_line_size = 4 << 20  // This has room for 50,000 of the longest ids.

pub type OfficeRequest = put(id: Id, links: List<Id>)

pub fn parse_office_request(line: [u8]) -> OfficeRequest {
  words = split_words(line)
  match words[..] {
    ["PUT", id, ..] => :put(parse_id(id), parse_ids(words[2..]))
    else => fail Rejection.malformed
  }
}

fn split_words(line: [u8]) -> List<Str> {
  text = line.utf8() else fail Rejection.malformed
  text.words().list()
}

fn parse_id(word: Str) -> Id { Id.of(word) else fail Rejection.malformed }

fn parse_ids(words: [Str]) -> List<Id> { words.map(word => parse_id(word)) }
