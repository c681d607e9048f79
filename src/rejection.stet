// Why a request was rejected. README.md explains each reply.
import ./records { Id, Name }

pub type Rejection =
  | malformed          // The line isn't a command, or one of its arguments is invalid.
  | too_large          // The body is over the limit.
  | denied             // The token is wrong.
  | missing(Id)        // The catalog has no such record.
  | bad_link(Id)       // A record of this kind can't be required here.
  | in_use(Id)         // A record or a territory still requires it.
  | unknown_rep(Name)  // A redraw gives customers to someone who has no tablet token.
  | orphan(Id)         // A redraw would leave this customer in no territory.
  | too_much_leaving   // A redraw would leave more covers than one change should have to end.
  | stale_session      // The tablet has signed in again since.
  | unknown_batch      // The batch is neither the confirmed one nor the one that was sent after it.

pub fn Rejection.reply(self) -> Text {
  match self {
    :malformed => "ERR malformed"
    :too_large => "ERR too-large"
    :denied => "ERR denied"
    :missing(id) => "ERR missing {id}"
    :bad_link(id) => "ERR bad-link {id}"
    :in_use(id) => "ERR in-use {id}"
    :unknown_rep(name) => "ERR unknown-rep {name}"
    :orphan(id) => "ERR orphan {id}"
    :too_much_leaving => "ERR unavailable"
    :stale_session => "ERR stale-session"
    :unknown_batch => "ERR unknown-batch"
  }
}

// After these, there's no telling where the next request begins, or no request could succeed. And
// `ERR unavailable` always ends a connection.
pub fn Rejection.ends_connection(self) -> Bool {
  self is :malformed | :too_large | :stale_session | :too_much_leaving
}
