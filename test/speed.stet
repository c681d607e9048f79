// Checks that the office's edits don't make the server plan Ann's move again.
import ./clients { Client, median, time_of }

// How long one kind of request has waited, each time straight after an edit.
pub type SpeedCheck {
  doing: Text,
  saves: Size,  // How many times the request waits for the disk, which may be slow.
  plan_time: Duration,
  pub readonly waits: List<Duration> = [],
}

pub fn SpeedCheck.new(edit office: Client, doing: Str, saves: Size) -> SpeedCheck {
  plan_time = median(List.filled_by(3, _ => time_of(() => office.expect_ok("STATUS ann"))))
  SpeedCheck { doing, saves, plan_time }
}

// The edit took one save, which shows how long the request's own saves took.
pub fn SpeedCheck.add(edit self, edit_time: Duration, request_time: Duration) {
  @waits.push(request_time - edit_time * @saves)
}

// Most replies have to come much sooner than a plan could be made.
pub fn SpeedCheck.expect_quick(self) {
  Console.print("a plan takes {@plan_time}, and {@doing} {median(@waits)}")
  if median(@waits) > @plan_time / 3 { panic("that was too slow") }
}
