// 200 tablets of 90,000 records share one customer, and a product is revised. Taking the customer
// from one of them has to take two seconds at most.
import settings
import /test/clients { Client, connect_office, time_of }
import /test/fleet { picture, product }

const product_count = 45_000

fn expect_soon(edit office: Client, line: Str, expected: Str) {
  time = time_of(() => office.expect_reply(line, expected))
  Console.print("{line} took {time}")
  if time > 2s { panic("that was too slow") }
}

fn main() {
  port = settings.port("PORT") else panic("PORT isn't set")
  reps = fleet.rep_names(200)
  server = clients.start_server(port, reps, "8G")
  fleet.fill_catalog(port, product_count, ["customer/key"])
  _ = fleet.share_customer(port, reps, "customer/key")

  var office = connect_office(port)
  for nth in [0, product_count - 1] {
    office.put(product(nth), [picture(nth)], 3)
    expect_soon(edit office, "PREVIEW r1", "OK r1 1 3")
    expect_soon(edit office, "REDRAW r1", "OK")
    office.expect_reply("COVERS", "OK 1")
    if not office.read_line().starts_with("customer/key r1 r0 ") { panic("the cover isn't r1's") }

    office.put(product(nth), [picture(nth)], 1)
    office.expect_ok("TERRITORY r1 customer/key")
  }

  clients.stop_server(server)
}
