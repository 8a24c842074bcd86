// Turns signals into urgency, and announces each rise.
import sockets
import unix
import ./messages { Messages }

pub const signals: List<unix.SignalKind> = [:int, :term, :hup, :quit]

pub table Urgency | announcement: Str {
  finish_batch    | ""
  finish_design   | "Finishing this design, then stopping. Press again to stop at the next color."
  finish_color    | "Finishing this color, to keep a sample. Press again to stop now."
  stop_now        | "Stopping now, and discarding the partial file."
}

// Only an interrupt comes from someone who can press again. After any other signal, the terminal or
// the machine may be going away.
pub table raised(urgency: Urgency, signal: unix.SignalKind) -> Urgency {
  :finish_batch  | :int => :finish_design
  :finish_design | :int => :finish_color
  _              | _    => :stop_now
}

// No sequence of signals needs a fourth.
claim every start: Urgency, a: unix.SignalKind, b: unix.SignalKind, c: unix.SignalKind {
  raised(raised(raised(start, a), b), c) is :stop_now
}

pub shared port Presses = Tally { record, urgency, last_signal }

pub type Tally { level: Urgency = :finish_batch, signal: unix.SignalKind? = none }

pub fn Tally.new() -> Tally { Tally {} }

pub fn Tally.record(edit self, signal: unix.SignalKind) {
  @level = raised(@level, signal)
  @signal = signal
}

pub fn Tally.urgency(self) -> Urgency { @level }

pub fn Tally.last_signal(self) -> unix.SignalKind? { @signal }

// Returns when it's time to stop now, or when it's canceled.
pub fn listen(queue: sockets.SignalQueue) {
  while Presses.urgency() is not :stop_now and queue.next() is some(signal) {
    Presses.record(signal)
    Messages.say("  {Presses.urgency().announcement}")
  }
}
