// Many tablets on one catalog, in which every customer needs every product and its picture.
import net
import tasks
import ./clients { Client, connect_office, max_size, to_size }

pub const price_list = "price_list/all"

pub fn product(nth: Int) -> Text { "product/{nth.zero_pad(5)}" }

pub fn picture(nth: Int) -> Text { "picture/{nth.zero_pad(5)}" }

pub fn rep_names(count: Size) -> List<Text> { List.filled_by(count, i => "r{i}") }

// Every body has one byte.
pub fn fill_catalog(port: net.Port, product_count: Size, customers: [Text]) {
  _ = tasks.map_index(25, first => {
    var branch = connect_office(port)
    for i in first..product_count by 25 {
      branch.put(picture(i), [], 1)
      branch.put(product(i), [picture(i)], 1)
    }
  })

  var office = connect_office(port)
  office.put(price_list, List.filled_by(product_count, i => product(i)), 1)
  for customer in customers { office.put(customer, [price_list], 1) }
}

// It doesn't keep its records, since hundreds of them wouldn't fit in memory.
pub type Tablet { pub readonly rep: Text, client: Client, session: Text, applied: Int = 0 }

pub fn Tablet.sign_in(port: net.Port, rep: Str) -> Tablet {
  var client = Client.connect(port)
  session = client.sign_in(rep)
  Tablet { rep, client, session }
}

// The server closes a connection that's silent for a minute.
pub fn Tablet.sign_in_again(edit self, port: net.Port) {
  @client = Client.connect(port)
  @session = @client.sign_in(@rep)
}

// Applies the next batch and returns its steps' ids, or none for DONE. Any other reply is a
// failure.
pub fn Tablet.take_batch(edit self) -> List<Text>? {
  reply = @client.ask("SYNC {@session} {@applied}")
  if reply == "DONE" { return none }

  ["BATCH", number, count] = reply.words().list()[..] else panic("{@rep} got {reply}")
  var ids = List<Text>()
  for _ in 0..to_size(count) {
    line = @client.read_line()
    ids.push(line.words().get(1) else panic("not a step: {line}"))
    if line.starts_with("PUT") { _ = @client.connection.read_line(max_size) }
  }

  @applied = to_size(number)
  ids
}

// Applies batches until DONE, and returns the ids in them.
pub fn Tablet.sync(edit self) -> Set<Text> {
  var ids = Set<Text>()
  while @take_batch() is some(batch) { ids.extend(batch) }
  ids
}

// Gives each representative just this customer, and fills their tablets.
pub fn share_customer(port: net.Port, reps: [Text], customer: Str) -> List<Tablet> {
  tasks.map(reps, max_tasks: 4, rep => {
    var office = connect_office(port), tablet = Tablet.sign_in(port, rep)
    office.expect_ok("TERRITORY {rep} {customer}")
    _ = tablet.sync()
    tablet
  })
}
