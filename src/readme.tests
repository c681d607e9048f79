import server/scenarios
import ./main
import ./scenes { send }

with scenarios

const readme: [u8] = embed "../README.md"

type Exchange { client: Text = "", request: List<Text> = [], reply: List<Text> = [] }

// Reads the indented lines of the example, in which a name and `>` mark that client's request.
fn example() -> List<Exchange> {
  text = readme.utf8_lossy()
  rest = text.cut_text("## Try it").1 else panic("README.md has no example")
  var exchanges = List<Exchange>(), current = Exchange {}
  for line in rest.cut_text("\n## ").0.lines() {
    if line.starts_with("    ") and line.trim().cut_text("> ") is (client, some(sent)) {
      if not current.reply.is_empty() { exchanges.push(replace(edit current, Exchange {})) }
      current.client = client
      current.request.push(sent)
    } else if line.strip_prefix("    ") is some(received) {
      current.reply.push(received)
    }
  }

  exchanges + [current]
}

test "README.md's example gets the replies that it shows" {
  settings: List<Str> = [
    "--listen=127.0.0.1:8090",
    "OFFICE_TOKENS=office:an-example-office-token",
    "TABLET_TOKENS=ann:an-example-tablet-token,bob:another-example-tablet-token",
  ]
  scenarios.run(main.main, settings: settings, () => {
    expect not example().is_empty()
    for exchange in example() {
      expect send(exchange.client, exchange.request.join("\n")) == exchange.reply.join("\n")
    }
  })
}
