// Messages go through a queue to a task that does nothing but print. So a paused terminal or a full
// pipe holds up only that task, and never the work or a key press.
import exec
import io
import printf
import tasks

const changed = tasks.Notify.new()

pub shared port Messages = Outbox { say, oldest, remove_oldest }

pub type Outbox { lines: Deque<Text> = Deque() }

pub fn Outbox.new() -> Outbox { Outbox {} }

pub fn Outbox.say(edit self, line: Str) {
  @lines.push_back(printf.replace_control_chars(line))  // A design's name can hold anything.
  changed.wake_all()
}

pub fn Outbox.oldest(self) -> Text? { copy @lines.first() }

pub fn Outbox.remove_oldest(edit self) {
  _ = @lines.pop_front()
  changed.wake_all()
}

// Prints until it's canceled.
pub fn keep_printing() {
  while changed.wait_for_item(() => Messages.oldest()) is :ok(line) {
    print("{line}\n")
    Messages.remove_oldest()
  }
}

// Ctrl-C also ends the `tee` in `nextcolor … | tee log`. The design still has to finish, so the
// messages then go to standard error. If that's gone too, there's nowhere left to report it.
fn print(text: Str) {
  io.write_stdout(text) catch _ { print_warning(text) }
}

// Waits for the reader, as the converter itself would have.
pub fn print_warning(text: [u8]) {
  exec.output_to("/dev/stderr", add => add(text)) catch _ {}
}

pub fn wait_until_printed(limit: Duration) {
  _ = changed.wait_until(limit, () => Messages.oldest() is none)
}
