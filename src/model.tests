// A tablet and an office, written from the spec and README.md. They only speak the protocol, and
// share no code with the server.
import server/scenarios { close, power_loss, start }
import ./scenes { connect_tablet, put, send, set_territory, tokens_for }

pub data Record { links: List<Text>, body: Text }
pub type Records = Map<Text, Record>

// ## The office

pub type Territories = Map<Text, List<Text>>

pub type Office {
  pub readonly catalog: Records = Map(),
  territories: Territories = Map(),
  leaving: Set<(Text, Text)> = Set(),     // A customer, and whom it's leaving.
  confirmed: Map<Text, Records> = Map(),  // What each tablet held at its last request.
  last_replies: Map<Text, Text> = Map(),  // What each was told then.
  refused: Set<Text> = Set(),             // Those whose last request had the wrong batch number.
  reps_with_tokens: List<Text>,
}

pub fn Office.new(reps: [Str]) -> Office { Office { reps_with_tokens: reps.map(rep => copy rep) } }

// Cuts the power, and starts the server with just these representatives' tokens.
pub fn Office.restart_server(edit self, reps: [Str]) {
  power_loss()
  start([tokens_for(reps)])
  @reps_with_tokens = reps.map(rep => copy rep)
}

pub fn Office.put(edit self, id: Str, record: Record) {
  reply = put(id, record.links.join(" "), record.body)
  if record.links.first_where(link => not @catalog.has(link)) is some(link) {
    expect reply == "ERR missing {link}"
    return
  }

  expect reply.starts_with("OK ")
  @catalog[id] = record
}

pub fn Office.delete(edit self, id: Str) {
  is_required = @catalog.any((_, record) => record.links.has(id))
    or @territories.any((_, customers) => customers.has(id))
  can_delete = @catalog.has(id) and not is_required
  expect (send("office", "DELETE {id}") == "OK") == can_delete
  if can_delete { @catalog.swap_remove(id) }
}

pub fn Office.assign(edit self, rep: Str, customers: List<Text>) {
  set_territory(rep, customers.join(" "))
  @territories[rep] = customers
  @leaving = @leaving.filter(((id, from)) => from != rep and not @owners(id).is_empty())
}

// Previews a redraw, and then makes it. Its names and customers have to exist.
pub fn Office.redraw(edit self, territories: Territories) {
  var redrawn = copy self, words = "", preview = "OK"
  for rep, customers in territories {
    words.add(" {rep} {customers.join(" ")}")
    redrawn.territories[rep] = customers
  }

  for rep, customers in territories {
    for id in @own(rep) {
      if not redrawn.owners(id).any(owner => @already_has(owner, id)) {
        redrawn.leaving.add((id, rep))
      }
    }

    for id in customers { redrawn.leaving.swap_remove((id, rep)) }

    held = @confirmed.get(rep) else Records()
    puts = redrawn.working_set(rep).filter((id, record) => held.get(id) != some(record))
    preview.add(" {rep} {puts.size} {puts.values().sum(record => record.body.size)}")
  }

  assigned = @territories.values().flat_map(customers => copy customers)
  if assigned.filter(id => redrawn.owners(id).is_empty()).min() is some(orphan) {
    expect send("office", "PREVIEW{words}") == "ERR orphan {orphan}"
    expect send("office", "REDRAW{words}") == "ERR orphan {orphan}"
    return
  }

  expect send("office", "PREVIEW{words}") == preview and send("office", "REDRAW{words}") == "OK"
  self = redrawn
}

// The tablet works, has confirmed the customer and all that it needs, up to date, and can't have
// removed any of them since.
fn Office.already_has(self, rep: Str, customer: Str) -> Bool {
  held = @confirmed.get(rep) else return false
  reply = @last_replies.get(rep) else ""
  if not @reps_with_tokens.has(rep) or @refused.has(rep) { return false }

  reachable(@catalog, [copy customer]).all((id, record) => {
    held.get(id) == some(record) and not reply.lines().has("REMOVE {id}")
  })
}

pub fn Office.check_covers(self) {
  lines = @covers().map(((id, rep)) => "\n{id} {rep} {@owners(id).join(" ")}")
  expect send("office", "COVERS") == "OK {lines.size}{lines.join("")}"
}

pub fn Office.own(self, rep: Str) -> List<Text> { @territories.get(rep) else [] }

pub fn Office.owners(self, id: Str) -> List<Text> {
  @territories.keys().filter(rep => @own(rep).has(id)).sorted()
}

pub fn Office.is_leaving(self, id: Text, rep: Text) -> Bool { @leaving.has((id, rep)) }

fn Office.covers(self) -> List<(Text, Text)> {
  @leaving.keys().filter(((id, rep)) => @confirmed.get(rep) is some(held) and held.has(id)).sorted()
}

pub fn Office.working_set(self, rep: Str) -> Records {
  covered = @covers().filter(cover => cover.1 == rep).map(cover => copy cover.0)
  reachable(@catalog, @own(rep) + covered)
}

// The working set that the tablet will have once its next request has confirmed what it holds.
pub fn Office.next_working_set(self, tablet: Tablet) -> Records {
  var next = copy self
  next.confirmed[tablet.rep] = tablet.held
  next.working_set(tablet.rep)
}

// Sends the tablet's request, and notes what that and its reply mean for covers.
pub fn Office.serve(edit self, tablet: Tablet) -> Text {
  reply = tablet.ask()
  @confirmed[tablet.rep] = tablet.held
  @last_replies[tablet.rep] = reply
  @refused.swap_remove(tablet.rep)
  own = @own(tablet.rep)
  if reply.starts_with("DONE") { @leaving.retain(((id, _)) => not own.has(id)) }
  reply
}

// Sends a request with a number that the tablet was never sent.
pub fn Office.refuse(edit self, tablet: Tablet) {
  @expect_refusal(tablet.rep, () => Tablet { ..tablet, applied: 5 }.ask())
}

// Sends a request from a tablet that has been given the token of the one that it replaces.
pub fn Office.refuse_in_place_of(edit self, tablet: Tablet, replaced: Tablet) {
  @expect_refusal(replaced.rep, () => tablet.in_place_of(replaced).ask())
}

fn Office.expect_refusal(edit self, rep: Str, ask: fn() -> Text) {
  status = send("office", "STATUS {rep}")
  expect ask() == "ERR unknown-batch"
  expect send("office", "STATUS {rep}") == status
  @refused.add(rep)
}

fn reachable(records: Records, roots: [Text]) -> Records {
  var found = Records(), waiting = copy roots
  while waiting.pop() is some(id) {
    found[id] = records[id]
    waiting.extend(records[id].links)
  }

  found
}

// ## The tablet

pub data Tablet {
  rep: Text,
  session: Int = 0,
  applied: Int = 0,
  held: Records = Map(),
  ordered: List<Text> = [],  // What its unsent orders refer to.
}

pub fn Tablet.connect(edit self) {
  if @session != 0 { close(@rep) }
  @session = connect_tablet(@rep)
}

// Returns this tablet, unwiped, once it has signed in with the token of the one that it replaces.
pub fn Tablet.in_place_of(self, replaced: Tablet) -> Tablet {
  var unwiped = Tablet { ..self, rep: replaced.rep, session: replaced.session }
  unwiped.connect()
  unwiped
}

pub fn Tablet.ask(self) -> Text {
  send(@rep, "SYNC {@session} {@applied} {@ordered.join(" ")}")
}

// Applies a batch, checks the rules after each step, and returns the records that it put.
pub fn Tablet.apply(edit self, batch: Str) -> Records {
  var lines = batch.split('\n').list().reversed(), received = Records()
  ["BATCH", number, count] = next_line(edit lines).words().list() else panic("not a batch: {batch}")
  for _ in 0..to_number(count) {
    words: List<Text> = next_line(edit lines).words().map(word => copy word)
    id = words[1]
    if words[0] == "PUT" {
      record = Record { links: words[3..], body: next_line(edit lines) }
      expect record.body.size == to_number(words[2])
      expect @held.get(id) != some(record)
      @held[id] = record
      received[id] = record
    } else {
      expect words[0] == "REMOVE" and @held.swap_remove(id) is not none
    }

    expect @held.all((_, record) => record.links.all(link => @held.has(link)))
    expect @ordered.all(needed => @held.has(needed))
  }

  expect lines.is_empty() and @applied < to_number(number) < 1 << 53
  @applied = to_number(number)
  received
}

fn next_line(edit lines: List<Str>) -> Text { lines.pop() else panic("the batch is cut short") }

pub fn to_number(word: Str) -> Int { word.to_int() else panic("not a number: {word}") }

// Handles a reply that was made while the office was as it is now.
pub fn Tablet.receive(edit self, reply: Str, office: Office) {
  wanted = office.working_set(@rep)
  if reply.strip_prefix("DONE") is some(kept) { return @check_done(wanted, kept) }

  for id, record in @apply(reply) {
    expect wanted.get(id) == some(record)
    expect reachable(@held, [copy id]) == reachable(wanted, [copy id])
  }

  if reply.contains("\nREMOVE ") {
    expect wanted.all((id, record) => @held.get(id) == some(record))
  }
}

fn Tablet.check_done(self, wanted: Records, kept: Str) {
  var expected = reachable(@held, @ordered)
  expect Set.of(kept.words().map(word => copy word))
    == Set.of(expected.keys().filter(id => not wanted.has(id)))

  for id, record in wanted { expected[id] = record }
  expect @held == expected
}

pub fn Tablet.finish_move(edit self, edit office: Office) {
  for _ in 0..20 {
    reply = office.serve(self)
    @receive(reply, office)
    if reply.starts_with("DONE") { return }
  }

  panic("the move doesn't end")
}

// Applies the next batch and returns its summary. Any other reply is returned as it is.
pub fn Tablet.take_batch(edit self) -> Text {
  reply = @ask()
  if not reply.starts_with("BATCH ") { return reply }

  _ = @apply(reply)
  summarize(reply)
}

// Puts a reply on one line, as in "+product/a -product/b", without a batch's number or its bodies.
pub fn summarize(reply: Str) -> Text {
  parts = reply.lines().filter_map(line => match line.words().list() {
    ["PUT", id, ..] => some("+{id}")
    ["REMOVE", id] => some("-{id}")
    ["DONE", ..] | ["ERR", ..] => some(copy line)
    else => none
  })

  parts.join(" ")
}

// Takes batches until there are no more, and returns the replies with commas between them.
pub fn Tablet.sync(edit self) -> Text {
  var replies: List<Text> = [@take_batch()]
  while replies[replies.size - 1].first_bytes(1) is "+" | "-" { replies.push(@take_batch()) }
  replies.join(", ")
}
