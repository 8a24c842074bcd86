// Turns signals into urgency, and announces each rise.
import sockets
import unix
import ./messages { Messages }

pub const signals: List<unix.SignalKind> = [:int, :term, :hup, :quit]

pub type Urgency = finish_batch | finish_design | finish_color | stop_now

// What a press is told. `has_begun` is whether any design has been announced.
table answer(has_begun: Bool, urgency: Urgency) -> Str {
  _     | :finish_batch  => ""
  true  | :finish_design => "Finishing this design, then stopping. Press again to stop at the next color."
  true  | :finish_color  => "Finishing this color, to keep a sample. Press again to stop now."
  true  | :stop_now      => "Stopping now, and discarding the partial file."
  false | :finish_design => "No design will start. Finishing the check of what's done. Press twice more to stop now."
  false | :finish_color  => "No design will start. Finishing the check of what's done. Press again to stop now."
  false | :stop_now      => "Stopping now."
}

// Nobody is told of a design before there is one, or that there will be none once there is.
claim every urgency: Urgency {
  not answer(false, urgency).starts_with("Finishing this")
    and not answer(true, urgency).starts_with("No design")
}

// Only an interrupt comes from someone who can press again. After any other signal, the terminal or
// the machine may be going away.
pub table raised(urgency: Urgency, signal: unix.SignalKind) -> Urgency {
  :finish_batch  | :int => :finish_design
  :finish_design | :int => :finish_color
  _              | _    => :stop_now
}

// No sequence of signals needs a fourth.
claim every start: Urgency, a: unix.SignalKind, b: unix.SignalKind, c: unix.SignalKind {
  raised(raised(raised(start, a), b), c) is :stop_now
}

// Each interrupt goes up one step, and no signal takes back an earlier one.
claim every start: Urgency, signal: unix.SignalKind {
  Int(raised(start, signal)) == if signal is :int { min(Int(start) + 1, 3) } else { 3 }
}

// A wrapper such as `timeout` passes on the interrupt that the terminal has already sent us. So one
// that comes this soon after a press is the same press.
const echo_time = 50ms

pub shared port Presses = Tally { record, begin, urgency, has_begun, last_signal }

pub type Tally {
  level: Urgency = :finish_batch,
  signal: unix.SignalKind? = none,
  pressed_at: MonotonicTime? = none,
  is_begun: Bool = false,
}

pub fn Tally.new() -> Tally { Tally {} }

// Returns whether the signal counts as a press.
pub fn Tally.record(edit self, signal: unix.SignalKind, now: MonotonicTime) -> Bool {
  claim result == match old @pressed_at {
    some(earlier) => signal is not :int or now - earlier > 50ms
    none => true
  }

  // An echo changes nothing, not even the time, or a key that's held down would be just one press.
  claim result or identical(self, old self)
  claim if result {
    @urgency() == raised((old self).urgency(), signal)
      and @last_signal() == signal
      and @pressed_at == now
  }

  claim @has_begun() == (old self).has_begun()

  if signal is :int and @pressed_at is some(earlier) and now - earlier <= echo_time { return false }
  @level = raised(@level, signal)
  @signal = signal
  @pressed_at = now
  true
}

pub fn Tally.begin(edit self) {
  claim @has_begun() and @urgency() == (old self).urgency()

  @is_begun = true
}

pub fn Tally.urgency(self) -> Urgency { @level }

pub fn Tally.has_begun(self) -> Bool { @is_begun }

pub fn Tally.last_signal(self) -> unix.SignalKind? { @signal }

// Announces a design, or returns false if a press has come and none may start. Neither of these
// ports waits, so no press can be counted between its steps.
pub fn announce_design(line: Str) -> Bool uses Presses, Messages {
  claim result == (last Presses.urgency returned :finish_batch)
  claim result == (Messages.say(line) called) and result == (Presses.begin called)
  claim before Presses.begin() { Messages.say(line) returned _ }

  if Presses.urgency() is not :finish_batch { return false }
  Messages.say(line)
  Presses.begin()
  true
}

// Returns when it's time to stop now, or when it's canceled.
pub fn listen(queue: sockets.SignalQueue) {
  // Each signal is recorded once, with the time at which it was taken.
  claim before Presses.record(signal, now) {
    Presses.record.calls.size + 1 == sockets.SignalQueue.next.calls.size
      and last sockets.SignalQueue.next returned some(received)
      and received == signal
      and last Clock.monotonic returned now
      and after sockets.SignalQueue.next(_) returned _ { Clock.monotonic called }
  }

  // Each press, and nothing else, is answered with what it has led to, before the next is taken.
  claim before Messages.say(_) { last Presses.record returned true }
  claim before Messages.say(_) {
    after Messages.say(_) returned _ { Presses.record called }
  }

  claim before Messages.say(line) {
    last Presses.urgency returned urgency
      and last Presses.has_begun returned has_begun
      and line == "  {answer(has_begun, urgency)}"
      and after Presses.record(_, _) returned _ {
        Presses.urgency called and Presses.has_begun called
      }
  }

  claim before sockets.SignalQueue.next(_) {
    Presses.record.calls.size == sockets.SignalQueue.next.calls.size
      and (after Presses.record(_, _) returned true { Messages.say called })
      and not last Presses.urgency returned :stop_now
  }

  claim after Presses.record(_, _) returned true { Messages.say called }
  claim last Presses.urgency returned :stop_now or last sockets.SignalQueue.next returned none

  while Presses.urgency() is not :stop_now and queue.next() is some(signal) {
    if Presses.record(signal, Clock.monotonic()) {
      Messages.say("  {answer(Presses.has_begun(), Presses.urgency())}")
    }
  }
}
