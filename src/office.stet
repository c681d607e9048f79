// Answers the office, which maintains the catalog and draws the territories.
import server/listener
import ./arrivals
import ./catalog { Redraw }
import ./protocol
import ./records { BodySize, Contents, Name }
import ./rejection { Rejection }
import ./state { State }

pub fn answer(edit connection: listener.Connection, line: [u8], reps_with_tokens: Set<Text>) {
  match protocol.parse_office_request(line) {
    :put(id, body_size, links) => {
      contents = Contents(links, read_body(edit connection, body_size))
      outcome = state.change(draft => draft.catalog.put(id, contents))
      connection.send("OK {outcome.name}\n")
    }
    :delete(id) => {
      state.change(draft => draft.catalog.delete(id))
      connection.send("OK\n")
    }
    :territory(rep, customers) => {
      state.change(draft => draft.catalog.set_territory(rep, customers))
      connection.send("OK\n")
    }
    :redraw(redraw) => {
      state.change(draft => arrivals.make_redraw(edit draft, redraw, reps_with_tokens))
      connection.send("OK\n")
    }
    :preview(redraw) =>
      connection.send(state.read(saved => preview(saved, redraw, reps_with_tokens)))
    :status(rep) => connection.send(state.read(saved => status(saved, rep)))
    :covers => connection.send(state.read(saved => list_covers(saved)))
  }
}

// The server doesn't store unsent orders, so the removals include any that they're holding up.
fn status(saved: State, rep: Name) -> Text {
  steps = saved.plan_for(rep, ordered: []).steps
  removals = steps.count(step => step.is_removal())
  "OK {saved.tablets.confirmed_by(rep)} {steps.size - removals} {removals}\n"
}

fn preview(saved: State, redraw: Redraw, reps_with_tokens: Set<Text>) -> Text {
  var redrawn = copy saved, reply = "OK"

  // allow(lost-edit): this is a dry run, on a copy that shares the saved rows.
  arrivals.make_redraw(edit redrawn, redraw, reps_with_tokens)
  for rep, _ in redraw {
    sizes = redrawn.plan_for(rep, ordered: []).steps.filter_map(step => step.body_size())
    reply.add(" {rep} {sizes.size} {sizes.sum()}")
  }

  reply + "\n"
}

fn list_covers(saved: State) -> Text {
  covers = saved.covers()
  var reply = "OK {covers.size}\n"
  for (id, rep) in covers {
    reply.add("{id} {rep} {saved.catalog.owners_of(id).join(" ")}\n")
  }

  reply
}

// A line ending follows the body, which catches most wrong sizes.
fn read_body(edit connection: listener.Connection, size: BodySize) -> List<u8> {
  body = connection.read_exact(size)
  if not connection.read_line(protocol.max_line_size).is_empty() { fail Rejection.malformed }
  body
}
