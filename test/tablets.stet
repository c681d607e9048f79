// The scripts' tablet, which reads batches from the built server.
import net
import ./clients { Client, max_size, to_size }

pub type Step = put(id: Text, links: List<Text>) | remove(id: Text)

// It doesn't keep its records, since hundreds of tablets' wouldn't fit in memory.
pub type Tablet { pub readonly rep: Text, client: Client, session: Text, applied: Int = 0 }

pub fn Tablet.sign_in(port: net.Port, rep: Str) -> Tablet {
  var client = Client.connect(port)
  session = client.sign_in(rep)
  Tablet { rep, client, session }
}

// The server closes a connection that's silent for a minute.
pub fn Tablet.sign_in_again(edit self, port: net.Port) {
  @client = Client.connect(port)
  @session = @client.sign_in(@rep)
}

// Applies the next batch and returns its steps, or none for DONE. Any other reply is a failure.
pub fn Tablet.take_batch(edit self) -> List<Step>? {
  reply = @client.ask("SYNC {@session} {@applied}")
  if reply == "DONE" { return none }

  ["BATCH", number, count] = reply.words().list()[..] else panic("{@rep} got {reply}")
  @applied = to_size(number)
  List.filled_by(to_size(count), _ => read_step(edit @client))
}

fn read_step(edit client: Client) -> Step {
  line = client.read_line()
  words = line.words().list()
  match words[..] {
    ["PUT", id, size, ..] => {
      if client.connection.read_line(max_size).size != to_size(size) { panic("{id} is cut short") }
      :put(id, words[3..].map(link => copy link))
    }
    ["REMOVE", id] => :remove(id)
    else => panic("not a step: {line}")
  }
}

// Applies batches until DONE, and returns the ids in them.
pub fn Tablet.sync(edit self) -> Set<Text> {
  var ids = Set<Text>()
  while @take_batch() is some(steps) {
    for step in steps {
      match step {
        :put(id, _) | :remove(id) => ids.add(id)
      }
    }
  }

  ids
}
