// Turns signals into urgency, and announces each rise.
import sockets
import unix
import ./messages { Messages }

pub const signals: List<unix.SignalKind> = [:int, :term, :hup, :quit]

pub table Urgency | announcement: Str {
  finish_batch    | ""
  finish_design   | "Finishing this design, then stopping. Press again to stop at the next color."
  finish_color    | "Finishing this color, to keep a sample. Press again to stop now."
  stop_now        | "Stopping now, and discarding the partial file."
}

// Only an interrupt comes from someone who can press again. After any other signal, the terminal or
// the machine may be going away.
pub table raised(urgency: Urgency, signal: unix.SignalKind) -> Urgency {
  :finish_batch  | :int => :finish_design
  :finish_design | :int => :finish_color
  _              | _    => :stop_now
}

// No sequence of signals needs a fourth.
claim every start: Urgency, a: unix.SignalKind, b: unix.SignalKind, c: unix.SignalKind {
  raised(raised(raised(start, a), b), c) is :stop_now
}

// Each interrupt goes up one step, and no signal takes back an earlier one.
claim every start: Urgency, signal: unix.SignalKind {
  Int(raised(start, signal)) == if signal is :int { min(Int(start) + 1, 3) } else { 3 }
}

pub shared port Presses = Tally { record, urgency, last_signal }

pub type Tally { level: Urgency = :finish_batch, signal: unix.SignalKind? = none }

pub fn Tally.new() -> Tally { Tally {} }

pub fn Tally.record(edit self, signal: unix.SignalKind) {
  claim @urgency() == raised((old self).urgency(), signal) and @last_signal() == signal

  @level = raised(@level, signal)
  @signal = signal
}

pub fn Tally.urgency(self) -> Urgency { @level }

pub fn Tally.last_signal(self) -> unix.SignalKind? { @signal }

// Returns when it's time to stop now, or when it's canceled.
pub fn listen(queue: sockets.SignalQueue) {
  // Each signal is counted once, and answered with what it has led to, before the next is taken.
  claim before Presses.record(signal) {
    Presses.record.calls.size + 1 == sockets.SignalQueue.next.calls.size
      and last sockets.SignalQueue.next returned some(received)
      and received == signal
  }

  claim before Messages.say(line) {
    last Presses.urgency returned urgency
      and line == "  {urgency.announcement}"
      and after Presses.record(_) returned _ { Presses.urgency called }
  }

  claim before sockets.SignalQueue.next(_) {
    Presses.record.calls.size == sockets.SignalQueue.next.calls.size
      and Messages.say.calls.size == Presses.record.calls.size
      and not last Presses.urgency returned :stop_now
  }

  claim Messages.say.calls.size == Presses.record.calls.size
  claim last Presses.urgency returned :stop_now or last sockets.SignalQueue.next returned none

  while Presses.urgency() is not :stop_now and queue.next() is some(signal) {
    Presses.record(signal)
    Messages.say("  {Presses.urgency().announcement}")
  }
}
