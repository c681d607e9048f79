// Why a request was rejected. README.md explains each reply.
import ./records { Id }

pub type Rejection =
  | malformed     // The line isn't a command, or one of its arguments is invalid.
  | missing(Id)   // The catalog has no such record.
  | bad_link(Id)  // A record of this kind can't be required here.

pub fn Rejection.reply(self) -> Text {
  match self {
    :malformed => "ERR malformed"
    :missing(id) => "ERR missing {id}"
    :bad_link(id) => "ERR bad-link {id}"
  }
}

// After a malformed line, there's no telling where the next request begins.
pub fn Rejection.ends_connection(self) -> Bool { self is :malformed }
