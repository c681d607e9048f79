import tasks
import server/scenarios { close, power_loss, set_disk_fault, start, write_bytes }
import ./records
import ./scenes {
  anns_batch, connect_office, connect_tablet, put, send, set_territory, with_server,
}

with scenarios

test "a record is added, revised or left unchanged, and survives a power loss" {
  with_server(() => {
    expect put("picture/a") == "OK added"
    expect put("picture/b") == "OK added"
    expect put("product/tea", "picture/a") == "OK added"
    expect put("product/tea", "picture/a picture/b") == "OK revised"

    power_loss()
    start([])
    close("office")
    connect_office()
    expect put("product/tea", "picture/b picture/a picture/b") == "OK unchanged"
    expect put("product/tea", "picture/a picture/b", body: "v2") == "OK revised"
  })
}

test "a link has to lead to a record that exists, and is of a lower kind" {
  with_server(() => {
    expect put("product/tea", "picture/tea") == "ERR missing picture/tea"
    expect put("product/tea") == "OK added"
    expect put("product/tea", "product/tea") == "ERR bad-link product/tea"
    expect put("picture/tea", "product/tea") == "ERR bad-link product/tea"
    expect put("customer/cafe", "product/tea") == "OK added"
  })
}

test "a malformed line closes the connection, and the lines after it aren't run" {
  with_server(() => {
    line = each(
      "",
      "PUT product/tea",
      "PUT tea 0\n",
      "PUT drink/tea 0\n",
      "PUT product/ 0\n",
      "PUT product/a/b 0\n",
      "PUT product/tea -1\n",
      "PUT product/tea 0 tea\n",
      "PUT product/tea 2\nthree",
    )
    reply = write_bytes("office", "{line}\nPUT product/tea 0\n\n", 1s)
    expect reply.bytes() == "ERR malformed\n" and reply.is_closed()

    close("office")
    connect_office()
    expect put("product/tea") == "OK added"
  })
}

test "a body that's too large is refused before it's read" {
  with_server(() => {
    expect send("office", "PUT picture/huge {records.max_body_size + 1}") == "ERR too-large"
  })
}

test "the body of a refused record is never run as commands" {
  with_server(() => {
    expect put("product/tea") == "OK added"
    body = "DELETE product/tea"
    (line, expected, is_closed) = each(
      ("PUT picture/a {4 * 1_024 * 1_024 + 1}", "ERR too-large\n", true),
      ("PUT picture/a 99999999999999999999", "ERR malformed\n", true),
      ("PUT picture/a {body.size} product/tea", "ERR bad-link product/tea\n", false),
      ("PUT product/jam {body.size} picture/a", "ERR missing picture/a\n", false),
    )
    reply = write_bytes("office", "{line}\n{body}\n", 1s)
    expect reply.bytes() == expected and reply.is_closed() == is_closed

    close("office")
    connect_office()
    expect put("product/tea") == "OK unchanged"
  })
}

test "a territory only has customers that exist" {
  with_server(() => {
    expect put("product/tea") == "OK added"
    expect put("customer/cafe") == "OK added"
    expect send("office", "TERRITORY ann customer/cafe customer/inn") == "ERR missing customer/inn"
    expect send("office", "TERRITORY ann product/tea") == "ERR bad-link product/tea"
    expect send("office", "DELETE customer/cafe") == "OK"
  })
}

test "a record can't be deleted while a record or a territory requires it" {
  with_server(() => {
    expect put("product/tea") == "OK added"
    expect put("customer/cafe", "product/tea") == "OK added"
    expect send("office", "TERRITORY ann customer/cafe customer/cafe") == "OK"
    expect send("office", "TERRITORY bob customer/cafe") == "OK"
    expect send("office", "DELETE product/tea") == "ERR in-use product/tea"

    expect put("customer/cafe") == "OK revised"
    expect send("office", "DELETE product/tea") == "OK"
    expect send("office", "DELETE product/tea") == "ERR missing product/tea"

    expect send("office", "TERRITORY ann") == "OK"
    expect send("office", "DELETE customer/cafe") == "ERR in-use customer/cafe"
    expect send("office", "TERRITORY bob") == "OK"
    expect send("office", "DELETE customer/cafe") == "OK"
  })
}

test "when a record is deleted just as another links to it, only one of them succeeds" {
  with_server(() => {
    expect put("product/tea") == "OK added"
    connect_office("branch")
    replies = simulate(
      only: [],
      () => tasks.all(
        () => put("customer/cafe", "product/tea"),
        () => send("branch", "DELETE product/tea"),
      ),
    )
    expect replies == ("OK added", "ERR in-use product/tea")
      or replies == ("ERR missing product/tea", "OK")
  })
}

test "an edit that the disk doesn't take isn't acknowledged" {
  with_server(() => {
    expect put("customer/cafe") == "OK added"
    set_disk_fault(each(:full, :error))
    request = each(
      "PUT product/tea 0\n",
      "DELETE customer/cafe",
      "TERRITORY ann customer/cafe",
      "REDRAW ann customer/cafe",
    )
    reply = write_bytes("office", "{request}\n", 60s)
    expect reply.bytes() == "ERR unavailable\n" and reply.is_closed()
    set_disk_fault(:ok)
  })
}

test "whatever fails, a revision is saved whole or not at all, and always if it was acknowledged" {
  with_server(() => {
    expect put("product/tea") == "OK added"
    expect put("customer/cafe", body: "old") == "OK added"
    set_territory("ann", "customer/cafe")
    reply = simulate(() => put("customer/cafe", "product/tea", body: "new"))

    power_loss()
    start([])
    expect connect_tablet("ann") == 1
    batch = send("ann", "SYNC 1 0")
    number = anns_batch(1)
    expect batch == "BATCH {number} 2\nPUT product/tea 2\nv1\nPUT customer/cafe 3 product/tea\nnew"
      or (batch == "BATCH {number} 1\nPUT customer/cafe 3\nold" and not reply.starts_with("OK"))
  })
}
