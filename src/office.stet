// Answers the office, which maintains the catalog.
import server/listener
import ./protocol
import ./records { Version }
import ./state

pub fn answer(edit connection: listener.Connection, line: [u8]) {
  match protocol.parse_office_request(line) {
    :put(id, links) => {
      version = Version(links)
      outcome = state.change(draft => draft.catalog.put(id, version))
      connection.send("OK {outcome.name}\n")
    }
  }
}
