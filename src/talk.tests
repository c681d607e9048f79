import server/scenarios { checkpoint, send_sigterm, wait, write_bytes }
import ./model { Tablet }
import ./scenes {
  anns_batch, connect_tablet, office_token, put, send, set_territory, token_of, with_server,
}

with scenarios

test "nothing is run for a client that hasn't signed in" {
  with_server(() => {
    (greeting, expected) = each(
      ("", "ERR malformed\n"),
      ("OFFICE\n", "ERR malformed\n"),
      ("OFFICE {office_token}x\n", "ERR denied\n"),
      ("OFFICE {token_of("ann")}\n", "ERR denied\n"),
      ("TABLET {office_token}\n", "ERR denied\n"),
      ("OFFICE {"x".repeat(2_000)}\n", "ERR too-large\n"),
    )
    reply = write_bytes("stranger", "{greeting}PUT product/tea 0\n\n", 1s)
    expect reply.bytes() == expected and reply.is_closed()
    expect put("product/tea") == "OK added"
  })
}

test "a tablet can't send the office's commands" {
  with_server(() => {
    _ = connect_tablet("ann")
    request = each(
      "TERRITORY ann",
      "DELETE product/tea",
      "PUT product/tea 0\n",
      "REDRAW ann",
      "PREVIEW ann",
      "COVERS",
    )
    expect send("ann", request) == "ERR malformed"
  })
}

test "signing in ends the tablet's older connection, whatever that's doing, and no other" {
  with_server(() => {
    picture = "x".repeat(300_000)  // The network holds 64 KB of a reply that isn't being read.
    expect put("picture/large", body: picture) == "OK added"
    expect put("customer/cafe", "picture/large") == "OK added"
    set_territory("ann", "customer/cafe")
    expect connect_tablet("ann") == 1 and connect_tablet("bob") == 1

    // It's silent, partway through a request, not reading a batch, or not reading its errors.
    last_words = each("", "SYNC 1", "SYNC 1 0\n", "SYNC 1 9\n".repeat(4_000))
    _ = write_bytes("ann", last_words, 0s)
    wait(each(0s, 30s))
    expect send("new", "TABLET {token_of("ann")}") == "OK 2"

    wait(5s)
    unread = write_bytes("ann", "", 1s)
    expect unread.is_closed() and unread.bytes().size < picture.size
    if not last_words.ends_with("\n") { expect unread.bytes() == "ERR stale-session\n" }

    expect send("new", "SYNC 2 0").starts_with("BATCH {anns_batch(1)} 2\n")
    expect send("bob", "SYNC 1 0") == "DONE"
    expect put("product/tea") == "OK added"
  })
}

test "a server that's told to stop doesn't wait for clients that are between requests" {
  with_server(() => {
    expect put("customer/cafe") == "OK added"
    for rep in ["ann", "bob"] {
      set_territory(rep, "customer/cafe")
      var tablet = Tablet { rep }
      tablet.connect()
      _ = tablet.apply(tablet.ask())
      expect tablet.ask() == "DONE"
    }

    _ = write_bytes("stranger", "", 1s)  // This one hasn't signed in.
    before = checkpoint()
    send_sigterm()
    expect before.exit_codes() == [0]
    expect Duration.from_ms(checkpoint().at - before.at) < 1s

    for client in ["office", "ann", "bob", "stranger"] {
      last_words = write_bytes(client, "", 1s)
      expect last_words.is_closed() and last_words.bytes().is_empty()
    }
  })
}
