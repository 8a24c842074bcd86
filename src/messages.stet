// Messages go through a queue to a task that does nothing but print. So a paused terminal or a full
// pipe holds up only that task, and never the work or a key press.
import exec
import io
import printf
import tasks
import ./presses { Presses }

const changed = tasks.Notify.new()

pub shared port Messages = Outbox { say, say_with_note, oldest, remove_oldest }

pub type Outbox { lines: Deque<Text> = Deque() }

pub fn Outbox.new() -> Outbox { Outbox {} }

pub fn Outbox.say(edit self, line: Str) {
  @lines.push_back(printf.replace_control_chars(line))  // A design's name can hold anything.
  changed.wake_all()
}

// They're printed in one write, so that nobody reads the line without its note.
pub fn Outbox.say_with_note(edit self, line: Str, note: Str) {
  @lines.push_back("{printf.replace_control_chars(line)}\n  note: {note}")
  changed.wake_all()
}

pub fn Outbox.oldest(self) -> Text? { copy @lines.first() }

pub fn Outbox.remove_oldest(edit self) {
  _ = @lines.pop_front()
  changed.wake_all()
}

// Prints until it's canceled.
pub fn keep_printing() {
  while changed.wait_for_item(() => Messages.oldest()) is :ok(line) {
    print("{line}\n")
    Messages.remove_oldest()
  }
}

// Ctrl-C also ends the `tee` in `nextcolor … | tee log`. The design still has to finish, so the
// messages then go to standard error. A write can also succeed just before `tee` ends, and never be
// read. So from the first press on, the terminal gets a copy of what went elsewhere.
fn print(text: Str) {
  is_on_screen = {
    io.write_stdout(text)
    Terminal.is_terminal(:output)
  } catch _ {
    write(:errors, text)
    Terminal.is_terminal(:error)
  }

  if not is_on_screen and Presses.last_signal() is some(:int) { write(:terminal, text) }
}

// Waits for the reader, as the converter itself would have.
pub fn print_warning(text: [u8]) { write(:errors, text) }

type Stream = errors | terminal

// If it fails, there's nowhere left to report that.
fn write(stream: Stream, text: [u8]) {
  path: Path = if stream is :errors { "/dev/stderr" } else { "/dev/tty" }
  exec.output_to(path, add => add(text)) catch _ {}
}

pub fn wait_until_printed(limit: Duration) {
  _ = changed.wait_until(limit, () => Messages.oldest() is none)
}
