// Answers the office, which maintains the catalog and draws the territories.
import server/listener
import ./protocol
import ./records { BodySize, Version }
import ./rejection { Rejection }
import ./state

pub fn answer(edit connection: listener.Connection, line: [u8]) {
  match protocol.parse_office_request(line) {
    :put(id, body_size, links) => {
      body = read_body(edit connection, body_size)
      version = Version(links, body)
      outcome = state.change(draft => draft.catalog.put(id, version, body))
      connection.send("OK {outcome.name}\n")
    }
    :delete(id) => {
      state.change(draft => draft.catalog.delete(id))
      connection.send("OK\n")
    }
    :territory(rep, customers) => {
      state.change(draft => draft.catalog.set_territory(rep, customers))
      connection.send("OK\n")
    }
  }
}

// A line ending follows the body, which catches most wrong sizes.
fn read_body(edit connection: listener.Connection, size: BodySize) -> List<u8> {
  body = connection.read_exact(size)
  if not connection.read_line(protocol.max_line_size).is_empty() { fail Rejection.malformed }
  body
}
