// Handles one connection: it signs the client in, reads each request, and turns a failure into a
// reply.
import error
import net
import tasks
import server/auth_throttle
import server/config
import server/listener
import ./batches { MaxSteps }
import ./office
import ./protocol
import ./records { Name }
import ./rejection { Rejection }
import ./state { database }
import ./sync
import ./tablets { Session, Tablets }

pub const options: listener.Options = listener.Options {
  shutdown_timeout: 4s,
  memory_per_connection: 8 << 20,  // A batch, and the plan for a territory of ordinary size.
}

pub data Settings {
  office_tokens: config.Tokens,
  tablet_tokens: config.Tokens,
  batch_size: MaxSteps,
  sign_ins: tasks.Notify,  // This is woken each time that a tablet signs in.
}

pub fn handle_connection(edit connection: listener.Connection, settings: Settings) {
  converse(edit connection, settings) catch e {
    match e {
      Rejection(rejection) => connection.send("{rejection.reply()}\n")
      error.Error(failure) => {
        Log.line("the store failed: {failure}")
        connection.send("ERR unavailable\n")
      }
      listener.EndReason(reason) => fail reason
    }
  }
}

// A failure that passes out of here ends the connection.
fn converse(edit connection: listener.Connection, settings: Settings) {
  claim before office.answer(_, _, _) {
    any auth_throttle.verify_token_text(_, _, tokens) returned :valid(_) {
      identical(tokens, settings.office_tokens)
    }
  }

  claim before Tablets.sign_in(_, rep) {
    any auth_throttle.verify_token_text(_, _, tokens) returned :valid(name) {
      identical(tokens, settings.tablet_tokens) and name == rep
    }
  }

  connection.mark_idle()
  match protocol.parse_greeting(connection.read_line(protocol.max_greeting_size)) {
    :office(token) => {
      _ = owner_of(token, settings.office_tokens, connection.socket)
      connection.send("OK\n")
      reps_with_tokens = Set.of(settings.tablet_tokens.names())
      answer_requests(edit connection, (client, line) => {
        office.answer(edit client, line, reps_with_tokens)
      })
    }
    :tablet(token) => {
      rep = Name.of(owner_of(token, settings.tablet_tokens, connection.socket))
        else panic("main has checked the names")
      session = state.change(draft => draft.tablets.sign_in(rep))
      settings.sign_ins.wake_all()
      connection.send("OK {session.number}\n")
      var syncer = sync.Syncer(session, settings.batch_size)
      until_taken_over(session, settings.sign_ins, () => {
        answer_requests(edit connection, (client, line) => syncer.answer(edit client, line))
      })
    }
  }
}

// A tablet that loses its line signs in again, and may never close the old connection. That would
// keep its place at the listener and its plan, so `work` is ended wherever it's waiting.
fn until_taken_over(
  session: Session,
  sign_ins: tasks.Notify,
  work: fn() fails Rejection | error.Error | listener.EndReason,
) {
  tasks.cancel_when(
    work,
    () => _ = sign_ins.wait_until(test: () => is_taken_over(session)),
  ) catch e {
    if is_taken_over(session) { fail Rejection.stale_session }
    fail e
  }
}

fn is_taken_over(session: Session) -> Bool { not database.state().tablets.is_current(session) }

fn owner_of(token: Str, tokens: config.Tokens, socket: net.Conn) -> Text {
  match auth_throttle.verify_token_text(socket, token, tokens) {
    :valid(name) => name
    :invalid | :try_later => fail Rejection.denied
  }
}

fn answer_requests(
  edit connection: listener.Connection,
  answer: fn(edit listener.Connection, [u8]) fails Rejection | error.Error | listener.EndReason,
) {
  loop {
    connection.mark_idle()
    line = connection.read_line(protocol.max_line_size)
    answer(edit connection, line) catch Rejection(rejection) {
      if rejection.ends_connection() { fail rejection }
      connection.send("{rejection.reply()}\n")
    }
  }
}

pub fn send_goodbye(socket: net.Conn, reason: listener.EndReason) {
  match reason {
    :full => _ = Net.write(socket, "ERR unavailable\n")
    :too_long => _ = Net.write(socket, "ERR too-large\n")
    :draining | :idle | :stopped(_) | :closed | :aborted => {}
  }
}
