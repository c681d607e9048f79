// What the scripts share: starting the built server, talking to it, and timing its replies.
import exec
import net
import system { Setting }
import tasks
import server/listener { Connection }

pub const max_size = 4 << 20

const office_token = "office-token-0123456789"

pub type Client { socket: net.Conn, pub connection: Connection }

pub fn Client.connect(port: net.Port) -> Client {
  socket = net.connect("127.0.0.1", port)
  connection = listener.wrap_outgoing(socket.id(), 60s)
  Client { socket, connection }
}

pub fn Client.read_line(edit self) -> Text { @connection.read_line(2 * max_size).utf8_lossy() }

pub fn Client.ask(edit self, line: Str) -> Text {
  @connection.send("{line}\n")
  @read_line()
}

pub fn Client.expect_ok(edit self, line: Str) {
  reply = @ask(line)
  if not reply.starts_with("OK") { panic("{line.first_bytes(40)} got {reply}") }
}

pub fn Client.expect_reply(edit self, line: Str, expected: Str) {
  reply = @ask(line)
  if reply != expected { panic("{line.first_bytes(40)} got {reply}, not {expected}") }
}

pub fn Client.expect_closed(edit self) {
  line = @read_line() catch :closed { return }
  panic("the connection is still open, and sent {line}")
}

pub fn Client.sign_in(edit self, rep: Str) -> Text {
  @ask("TABLET {token_of(rep)}").trim_prefix("OK ")
}

pub fn Client.put(edit self, id: Str, links: [Text], body_size: Size) {
  @expect_ok("PUT {id} {body_size} {links.join(" ")}\n{"x".repeat(body_size)}")
}

pub fn connect_office(port: net.Port) -> Client {
  var office = Client.connect(port)
  office.expect_ok("OFFICE {office_token}")
  office
}

// Calls `put_nth` for each number below `count`. It uses many connections, since the server saves
// their edits together.
pub fn load(
  port: net.Port,
  count: Size,
  put_nth: concurrent fn(edit Client, Int) fails listener.EndReason,
) {
  connections = 25
  _ = tasks.map_index(connections, first => {
    var office = connect_office(port)
    for nth in first..count by connections { put_nth(edit office, nth) }
  })
}

// Adds customers with no links, whose names have `name_size` characters, and returns their ids.
pub fn add_bare_customers(
  port: net.Port,
  count: Size,
  name_size: Size,
  body_size: Size,
) -> List<Text> {
  customers = List.filled_by(count, i => "customer/{i.zero_pad(name_size)}")
  load(port, count, (office, nth) => office.put(customers[nth], [], body_size))
  customers
}

// Each of `reps` gets a token. `memory` is the server's limit, as in "1G".
pub fn start_server(port: net.Port, reps: [Text], memory: Setting) -> exec.Child {
  program = Env.get("PROGRAM") else panic("PROGRAM isn't set")
  command = exec.any_program(program, ["--listen", "127.0.0.1:{port}"])
  tablet_tokens = reps.map(rep => "{rep}:{token_of(rep)}").join(",")
  :started(server) = exec.start(command, exec.Start {
    output: :pipe,
    error: :inherit,
    settings: [
      exec.EnvVar { name: "OFFICE_TOKENS", value: "office:office-token-0123456789" },
      exec.any_env("TABLET_TOKENS", tablet_tokens),
      exec.EnvVar { name: "STET_MEMORY", value: memory },
    ],
  }) else panic("the server didn't start")

  if Exec.stream(server, :output)?.next() is none { panic("the server didn't start") }
  server
}

pub fn stop_server(server: exec.Child) {
  if exec.stop(server, :term, 10s) is not :exited(0) { panic("the server didn't stop cleanly") }
}

pub fn token_of(rep: Str) -> Text { "tablet-token-of-{rep}" }

pub fn time_of(work: fn() fails listener.EndReason) -> Duration {
  start = Clock.monotonic()
  work()
  Clock.monotonic() - start
}

pub fn median(times: [Duration]) -> Duration { times.sorted()[times.size / 2] }

pub fn to_size(word: Str) -> Size {
  Size.of(word.to_int() else -1) else panic("not a size: {word}")
}
