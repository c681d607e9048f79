import server/scenarios { close, power_loss, start, write_bytes }
import ./records
import ./scenes { connect_office, put, send, with_server }

with scenarios

test "a record is added, revised or left unchanged, and survives a power loss" {
  with_server(() => {
    expect put("picture/a") == "OK added"
    expect put("picture/b") == "OK added"
    expect put("product/tea", "picture/a") == "OK added"
    expect put("product/tea", "picture/a picture/b") == "OK revised"

    power_loss()
    start([])
    close("office")
    connect_office()
    expect put("product/tea", "picture/b picture/a picture/b") == "OK unchanged"
    expect put("product/tea", "picture/a picture/b", body: "v2") == "OK revised"
  })
}

test "a link has to lead to a record that exists, and is of a lower kind" {
  with_server(() => {
    expect put("product/tea", "picture/tea") == "ERR missing picture/tea"
    expect put("product/tea") == "OK added"
    expect put("product/tea", "product/tea") == "ERR bad-link product/tea"
    expect put("picture/tea", "product/tea") == "ERR bad-link product/tea"
    expect put("customer/cafe", "product/tea") == "OK added"
  })
}

test "a malformed line closes the connection, and the lines after it aren't run" {
  with_server(() => {
    line = each(
      "",
      "PUT product/tea",
      "PUT tea 0\n",
      "PUT drink/tea 0\n",
      "PUT product/ 0\n",
      "PUT product/a/b 0\n",
      "PUT product/tea -1\n",
      "PUT product/tea 0 tea\n",
      "PUT product/tea 2\nthree",
    )
    reply = write_bytes("office", "{line}\nPUT product/tea 0\n\n", 1s)
    expect reply.bytes() == "ERR malformed\n" and reply.is_closed()

    close("office")
    connect_office()
    expect put("product/tea") == "OK added"
  })
}

test "a body that's too large is refused before it's read" {
  with_server(() => {
    expect send("office", "PUT picture/huge {records.max_body_size + 1}") == "ERR too-large"
  })
}
