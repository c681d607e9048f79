// A redraw that would leave too many customers leaving is refused, until some have stopped leaving.
import settings
import ./clients { connect_office }
import ./fleet

fn main() {
  port = settings.port("PORT") else panic("PORT isn't set")
  reps = fleet.rep_names(20) + ["hq"]
  server = clients.start_server(port, reps, "4G")
  customers = clients.add_bare_customers(port, 50_000, name_size: 64, body_size: 0)

  // Nobody syncs, so no customer has arrived. The limit has room for eighteen of these lists.
  var office = connect_office(port)
  for rep in reps {
    office.expect_reply("TERRITORY {rep} {customers.join(" ")}", "OK")
  }

  for rep in reps[..18] { office.expect_reply("REDRAW {rep}", "OK") }
  office.expect_reply("PREVIEW r18", "ERR unavailable")
  office.expect_closed()

  office = connect_office(port)
  office.expect_reply("TERRITORY r0", "OK")
  office.expect_reply("PREVIEW r18", "OK r18 0 0")
  office.expect_reply("REDRAW r18", "OK")
  clients.stop_server(server)
}
