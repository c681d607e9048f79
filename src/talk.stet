// Handles one connection: it reads each request, and turns a failure into a reply.
import error
import net
import server/listener
import ./office
import ./protocol
import ./rejection { Rejection }

pub const options: listener.Options = listener.Options { shutdown_timeout: 4s }

pub fn handle_connection(edit connection: listener.Connection) {
  loop {
    connection.mark_idle()
    line = connection.read_line(protocol.max_line_size)
    office.answer(edit connection, line) catch e {
      match e {
        Rejection(rejection) => {
          connection.send("{rejection.reply()}\n")
          if rejection.ends_connection() { return }
        }
        error.Error(failure) => {
          Log.line("the store failed: {failure}")
          return connection.send("ERR unavailable\n")
        }
        listener.EndReason(reason) => fail reason
      }
    }
  }
}

pub fn send_goodbye(socket: net.Conn, reason: listener.EndReason) {
  match reason {
    :full => _ = Net.write(socket, "ERR unavailable\n")
    :too_long => _ = Net.write(socket, "ERR too-large\n")
    :draining | :idle | :stopped(_) | :closed | :aborted => {}
  }
}
