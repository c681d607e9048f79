// Forty tablets share one customer. However they've fallen behind, a redraw of that customer has to
// cost a few times what looking through one tablet does, and not forty.
import settings
import ./clients { Client, connect_office, median, time_of }
import ./fleet { picture, price_list, product }

const product_count = 6_000

// Gives the nth record that the customer needs a body of this size. The customer itself is last.
fn revise(edit office: Client, nth: Int, body_size: Size) {
  if nth == 2 * product_count + 1 {
    office.put("customer/key", [price_list], body_size)
  } else if nth == 2 * product_count {
    office.put(price_list, List.filled_by(product_count, i => product(i)), body_size)
  } else if nth % 2 == 1 {
    office.put(product(nth / 2), [picture(nth / 2)], body_size)
  } else {
    office.put(picture(nth / 2), [], body_size)
  }
}

fn usual_time(edit office: Client, line: Str, expected: Str) -> Duration {
  median(List.filled_by(5, _ => time_of(() => office.expect_reply(line, expected))))
}

// r0 would cover the customer, and be sent this many records of three bytes.
fn check_redraw(edit office: Client, puts: Int, limit: Duration, after: Str) {
  time = usual_time(edit office, "PREVIEW r0", "OK r0 {puts} {3 * puts}")
  Console.print("after {after}, a preview took {time} of the {limit} allowed")
  if time > limit { panic("that was too slow") }
}

fn main() {
  port = settings.port("PORT") else panic("PORT isn't set")
  reps = fleet.rep_names(40).sorted()
  server = clients.start_server(port, reps, "2G")
  fleet.fill_catalog(port, product_count, ["customer/key"])
  var tablets = fleet.share_customer(port, reps, "customer/key"), office = connect_office(port)

  // While they're all up to date, the first that's looked through is enough.
  limit = usual_time(edit office, "PREVIEW r0", "OK r0 0 0") * 8

  last = 2 * product_count + 1
  for nth in [0, 1, last - 3, last - 2, last - 1, last, Random.below(last), Random.below(last)] {
    revise(edit office, nth, 3)
    check_redraw(edit office, 1, limit, after: "a revision of record {nth}")
    revise(edit office, nth, 1)
  }

  // Each tablet has called in later than the one before it, and has missed one revision fewer.
  for i, edit tablet in tablets {
    tablet.sign_in_again(port)
    _ = tablet.sync()
    revise(edit office, (i + 1) * last / (tablets.size + 1), 3)
  }

  check_redraw(edit office, tablets.size, limit, after: "revisions between the tablets' calls")
  clients.stop_server(server)
}
