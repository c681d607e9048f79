// Helpers for the tests that run the real main on a simulated network, disk and clock.
import server/scenarios { write_bytes }

pub const settings: List<Str> = ["--listen", "127.0.0.1:8090"]

// Sends a line on the named connection, which stays open. Returns the reply without its last
// newline, or "" if there wasn't one.
pub fn send(connection: Str, line: Str) -> Text {
  write_bytes(connection, "{line}\n", 10s).bytes().utf8_lossy().trim_suffix("\n")
}

// Puts a record in the catalog, and returns the reply. `links` is ids with spaces between them.
pub fn put(id: Str, links: Str = "", body: Str = "v1") -> Text {
  send("office", "PUT {id} {body.size} {links}\n{body}")
}
