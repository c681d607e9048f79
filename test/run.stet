// Moves a tablet across a large catalog on the built server, with the largest body and a very long
// line among its records, and kills the server partway. Then it makes a redraw that fills a line.
// It also checks what a scene can't see, such as the limit on connections and how long a reply
// takes.
import exec
import net
import settings
import tasks
import server/listener { Connection }

// Each region has 2,000 products with a picture each, a price list and 400 customers. Its price
// list has the next region's products too, so neighboring territories share records.
const regions = 25
const products_per_region = 2_000
const customers_per_region = 400
const max_size = 4 << 20

const office_token = "office-token-0123456789"
const tablet_token = "tablet-token-0123456789"
const bobs_token = "tablet-token-9876543210"

type Client { socket: net.Conn, connection: Connection }

fn Client.connect(port: net.Port) -> Client {
  socket = net.connect("127.0.0.1", port)
  connection = listener.wrap_outgoing(socket.id(), 60s)
  Client { socket, connection }
}

fn Client.read_line(edit self) -> Text { @connection.read_line(2 * max_size).utf8_lossy() }

fn Client.ask(edit self, line: Str) -> Text {
  @connection.send("{line}\n")
  @read_line()
}

fn Client.expect_ok(edit self, line: Str) {
  reply = @ask(line)
  if not reply.starts_with("OK") { panic("{line.first_bytes(40)} got {reply}") }
}

fn Client.expect_reply(edit self, line: Str, expected: Str) {
  reply = @ask(line)
  if reply != expected { panic("{line.first_bytes(40)} got {reply}, not {expected}") }
}

fn Client.sign_in(edit self, token: Str) -> Text { @ask("TABLET {token}").trim_prefix("OK ") }

fn Client.put(edit self, id: Str, links: [Text], body_size: Size) {
  @expect_ok("PUT {id} {body_size} {links.join(" ")}\n{"x".repeat(body_size)}")
}

// The names are as long as they may be.
fn products_in(region: Int) -> List<Text> {
  List.filled_by(
    products_per_region,
    i => "product/{(region * products_per_region + i).zero_pad(64)}",
  )
}

fn customers_in(region: Int) -> List<Text> {
  List.filled_by(customers_per_region, i => "customer/{region}-{i}")
}

fn add_products(port: net.Port, region: Int) {
  var office = connect_office(port)
  for product in products_in(region) {
    picture = product.replace("product", "picture")
    office.put(picture, [], 500)
    office.put(product, [picture], 50)
  }
}

fn add_customers(edit office: Client) {
  var all_products = List<Text>()
  for region in 0..regions {
    all_products.append(products_in(region))
    listed = products_in(region) + products_in(min(region + 1, regions - 1))
    office.put("price_list/{region}", listed, 10_000)
    for customer in customers_in(region) { office.put(customer, ["price_list/{region}"], 50) }
  }

  office.put("picture/largest", [], max_size)
  office.put("price_list/everything", all_products, max_size)
  office.put("customer/chain", ["price_list/everything", "picture/largest"], 0)
}

fn assign_regions(edit office: Client, first: Int, end: Int) {
  var customers = List<Text>()
  for region in first..end { customers.append(customers_in(region)) }
  office.expect_ok("TERRITORY ann {customers.join(" ")}")
}

type Tablet {
  token: Text = tablet_token,
  applied: Int = 0,
  held: Set<Text> = Set(),
  largest_batch: Size = 0,
}

// Signs in, and applies batches until the move is done or `max_batches` have come.
fn Tablet.sync(edit self, port: net.Port, max_batches: Int = Int.max_value()) {
  var client = Client.connect(port)
  session = client.sign_in(@token)
  for _ in 0..max_batches {
    reply = client.ask("SYNC {session} {@applied}")
    if reply == "DONE" { return }

    @apply_batch(edit client, reply)
  }
}

// Moves and then asks for news, while the office revises a record that the tablet doesn't need.
// Most replies have to come much sooner than a plan could be made.
fn Tablet.sync_beside_edits(edit self, port: net.Port, edit office: Client) {
  plan_time = time_of(() => office.expect_ok("STATUS ann"))
  var client = Client.connect(port), batch_waits = List<Duration>(), done_waits = List<Duration>()
  session = client.sign_in(@token)
  while done_waits.size < 20 {
    save_time = time_of(() => office.put("picture/unused", [], batch_waits.size + done_waits.size))
    var reply = ""
    wait = time_of(() => reply = client.ask("SYNC {session} {@applied}"))
    if reply == "DONE" {
      done_waits.push(wait)
    } else {
      batch_waits.push(wait - save_time * 2)  // A batch takes two saves, and the disk may be slow.
      @apply_batch(edit client, reply)
    }
  }

  (batch_wait, done_wait) = (median(batch_waits), median(done_waits))
  if max(batch_wait, done_wait) > plan_time / 3 {
    panic("a plan takes {plan_time}, a batch {batch_wait} and DONE {done_wait}")
  }
}

fn time_of(work: fn() fails listener.EndReason) -> Duration {
  start = Clock.monotonic()
  work()
  Clock.monotonic() - start
}

fn median(times: [Duration]) -> Duration { times.sorted()[times.size / 2] }

fn Tablet.apply_batch(edit self, edit client: Client, header: Str) {
  ["BATCH", number, count] = header.words().list()[..] else panic("not a batch: {header}")
  for _ in 0..to_size(count) { @apply_step(edit client) }
  @applied = to_size(number)
  @largest_batch = max(@largest_batch, to_size(count))
}

fn Tablet.apply_step(edit self, edit client: Client) {
  line = client.read_line()
  words = line.words().list()
  match words[..] {
    ["PUT", id, size, ..] => {
      if client.connection.read_line(max_size).size != to_size(size) { panic("{id} is cut short") }
      if not words[3..].all(link => @held.has(link)) { panic("{id} came before its links") }
      if not @held.add(id) { panic("{id} was sent again") }
    }
    ["REMOVE", id] => if not @held.swap_remove(id) { panic("{id} wasn't held") }
    else => panic("not a step: {line}")
  }
}

fn to_size(word: Str) -> Size {
  Size.of(word.to_int() else -1) else panic("not a size: {word}")
}

fn Tablet.expect_size(self, expected: Int) {
  if @held.size != expected {
    panic("the tablet holds {@held.size} records, not {expected}")
  }
}

fn start_server(port: net.Port) -> exec.Child {
  program = Env.get("PROGRAM") else panic("PROGRAM isn't set")
  command = exec.any_program(program, ["--listen", "127.0.0.1:{port}"])
  :started(server) = exec.start(command, exec.Start {
    output: :pipe,
    error: :inherit,
    settings: [
      exec.EnvVar { name: "OFFICE_TOKENS", value: "office:office-token-0123456789" },
      exec.EnvVar {
        name: "TABLET_TOKENS",
        value: "ann:tablet-token-0123456789,bob:tablet-token-9876543210",
      },
      exec.EnvVar { name: "STET_MEMORY", value: "1G" },  // This has room for 64 connections.
    ],
  }) else panic("the server didn't start")

  if Exec.stream(server, :output)?.next() is none { panic("the server didn't start") }
  server
}

fn connect_office(port: net.Port) -> Client {
  var office = Client.connect(port)
  office.expect_ok("OFFICE {office_token}")
  office
}

// A tablet on a bad line signs in again and again, and the server never sees it hang up.
fn check_abandoned_connections(port: net.Port) {
  var abandoned = List<Client>()
  for _ in 0..150 {
    var client = Client.connect(port)
    client.expect_ok("TABLET {tablet_token}")
    abandoned.push(client)
  }

  _ = connect_office(port)
}

// Passes as many of the longest ids as fit in a line from Ann to Bob. Then they share them, and Bob
// gives them up, which needs no cover.
fn check_largest_redraw(port: net.Port, edit office: Client, edit ann: Tablet) {
  count = 56_650
  customers = List.filled_by(count, i => "customer/{i.zero_pad(64)}")
  _ = tasks.map_index(25, first => {
    var branch = connect_office(port)
    for i in first..count by 25 { branch.put(customers[i], [], 2) }
  })

  office.expect_ok("TERRITORY ann {customers.join(" ")}")
  ann.sync(port)

  words = "ann bob {customers.join(" ")}"
  office.expect_reply("PREVIEW {words}", "OK ann 0 0 bob {count} {2 * count}")
  office.expect_reply("REDRAW {words}", "OK")
  office.expect_reply("COVERS", "OK {count}")
  for id in customers {
    if office.read_line() != "{id} ann bob" { panic("COVERS has the wrong line for {id}") }
  }

  var bob = Tablet { token: bobs_token }
  bob.sync(port, max_batches: 100)
  ann.sync(port)
  ann.expect_size(count)

  bob.sync(port)
  ann.sync(port)
  bob.expect_size(count)
  ann.expect_size(0)

  office.expect_ok("TERRITORY ann {customers.join(" ")}")
  ann.sync(port)
  office.expect_reply("PREVIEW bob ann {customers.join(" ")}", "OK bob 0 0 ann 0 0")
  office.expect_reply("REDRAW bob ann {customers.join(" ")}", "OK")
  office.expect_reply("COVERS", "OK 0")
  bob.sync(port)
  bob.expect_size(0)
}

fn main() {
  port = settings.port("PORT") else panic("PORT isn't set")
  ten_regions = 10 * (customers_per_region + 1) + 11 * 2 * products_per_region
  var tablet = Tablet {}

  first_run = start_server(port)
  check_abandoned_connections(port)
  _ = tasks.map_index(regions, region => add_products(port, region))
  var office = connect_office(port)
  add_customers(edit office)
  assign_regions(edit office, 0, 10)
  tablet.sync(port)
  tablet.expect_size(ten_regions)
  if tablet.largest_batch != 500 { panic("a full batch had {tablet.largest_batch} records") }

  assign_regions(edit office, 5, 15)
  tablet.sync(port, max_batches: 20)
  _ = exec.stop(first_run, :kill, 10s)

  second_run = start_server(port)
  office = connect_office(port)
  assign_regions(edit office, 8, 18)
  tablet.sync(port)
  tablet.expect_size(ten_regions)

  office.expect_ok("TERRITORY ann customer/chain")
  tablet.sync_beside_edits(port, edit office)
  tablet.expect_size(3 + regions * 2 * products_per_region)

  tablet = Tablet {}
  assign_regions(edit office, 0, 10)
  tablet.sync(port)
  tablet.expect_size(ten_regions)

  check_largest_redraw(port, edit office, edit tablet)

  if exec.stop(second_run, :term, 10s) is not :exited(0) { panic("the server didn't stop cleanly") }
}
