// Helpers for the tests that run the real main on a simulated network, disk and clock.
import server/scenarios { write_bytes }
import ./main
import ./tablets

pub const office_token = "office-token-0123456789"

// Starts the server, and signs in on the connection named "office".
pub fn with_server(
  reps: [Str] = ["ann", "bob"],
  batch_size: Int = 3,
  files: [(Str, [u8])] = [],
  scene: fn(),
) {
  batch_option = "--batch-size={batch_size}"
  tablet_tokens = tokens_for(reps)
  settings: List<Str> = [
    "--listen=127.0.0.1:8090",
    batch_option,
    "OFFICE_TOKENS=head-office:office-token-0123456789",
    tablet_tokens,
  ]
  scenarios.run(main.main, settings: settings, files: files, () => {
    connect_office()
    scene()
  })
}

pub fn connect_office(connection: Str = "office") {
  expect send(connection, "OFFICE {office_token}") == "OK"
}

// The setting that gives just these representatives a token.
pub fn tokens_for(reps: [Str]) -> Text {
  "TABLET_TOKENS=" + reps.map(rep => "{rep}:{token_of(rep)}").join(",")
}

pub fn token_of(rep: Str) -> Text { "tablet-token-of-{rep}" }

// Signs in on the connection that's named after the representative, and returns the session.
pub fn connect_tablet(rep: Str) -> Int {
  send(rep, "TABLET {token_of(rep)}").trim_prefix("OK ").to_int() else panic("{rep} didn't get in")
}

// The number of Ann's nth batch, counting from 1.
pub fn anns_batch(nth: Int) -> Int { tablets.first_batch("ann") + nth - 1 }

// Sends a line on the named connection, which stays open. Returns the reply without its last
// newline, or "" if there wasn't one.
pub fn send(connection: Str, line: Str) -> Text {
  write_bytes(connection, "{line}\n", 10s).bytes().utf8_lossy().trim_suffix("\n")
}

// Puts a record in the catalog, and returns the reply. `links` is ids with spaces between them.
pub fn put(id: Str, links: Str = "", body: Str = "v1") -> Text {
  send("office", "PUT {id} {body.size} {links}\n{body}")
}

pub fn set_territory(rep: Str, customers: Str) {
  expect send("office", "TERRITORY {rep} {customers}") == "OK"
}
