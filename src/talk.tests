import server/scenarios { write_bytes }
import ./scenes { connect_tablet, office_token, put, send, token_of, with_server }

with scenarios

test "nothing is run for a client that hasn't signed in" {
  with_server(() => {
    (greeting, expected) = each(
      ("", "ERR malformed\n"),
      ("OFFICE\n", "ERR malformed\n"),
      ("OFFICE {office_token}x\n", "ERR denied\n"),
      ("OFFICE {token_of("ann")}\n", "ERR denied\n"),
      ("TABLET {office_token}\n", "ERR denied\n"),
      ("OFFICE {"x".repeat(2_000)}\n", "ERR too-large\n"),
    )
    reply = write_bytes("stranger", "{greeting}PUT product/tea 0\n\n", 1s)
    expect reply.bytes() == expected and reply.is_closed()
    expect put("product/tea") == "OK added"
  })
}

test "a tablet can't send the office's commands" {
  with_server(() => {
    _ = connect_tablet("ann")
    expect send("ann", each("TERRITORY ann", "DELETE product/tea", "PUT product/tea 0\n"))
      == "ERR malformed"
  })
}
