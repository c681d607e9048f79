import server/scenarios { power_loss, start, write_bytes }
import ./main
import ./scenes { send }

with scenarios

fn with_server(scene: fn()) { scenarios.run(main.main, settings: scenes.settings, scene) }

test "a record is added, revised or left unchanged, and survives a power loss" {
  with_server(() => {
    expect send("office", "PUT picture/a") == "OK added"
    expect send("office", "PUT picture/b") == "OK added"
    expect send("office", "PUT product/tea picture/a") == "OK added"
    expect send("office", "PUT product/tea picture/a picture/b") == "OK revised"

    power_loss()
    start([])
    expect send("again", "PUT product/tea picture/b picture/a picture/b") == "OK unchanged"
  })
}

test "a link has to lead to a record that exists, and is of a lower kind" {
  with_server(() => {
    expect send("office", "PUT product/tea picture/tea") == "ERR missing picture/tea"
    expect send("office", "PUT product/tea") == "OK added"
    expect send("office", "PUT product/tea product/tea") == "ERR bad-link product/tea"
    expect send("office", "PUT picture/tea product/tea") == "ERR bad-link product/tea"
    expect send("office", "PUT customer/cafe product/tea") == "OK added"
  })
}

test "a malformed line closes the connection, and the lines after it aren't run" {
  with_server(() => {
    line = each("", "PUT", "PUT tea", "PUT drink/tea", "PUT product/", "PUT product/a/b", "put x")
    reply = write_bytes("office", "{line}\nPUT product/tea\n", 1s)
    expect reply.bytes() == "ERR malformed\n" and reply.is_closed()
    expect send("again", "PUT product/tea") == "OK added"
  })
}
