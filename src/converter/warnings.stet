// Passes on what the converter and its helpers write to standard error.
part of converter

// How soon we stop waiting for warnings from a helper that couldn't be killed.
const warning_wait = 1s

// Returns when the pipe ends, or soon after `Killed` is set.
fn pass_on_warnings(pipe: Pipe) {
  while tasks.yield_now() {
    // After the kill, one more read takes what's left in the pipe.
    is_last = Killed.is_set() and Backlog.is_empty(pipe.stream)
    match tasks.limit_waits(warning_wait, () => pipes.read(pipe)) {
      :bytes(piece) => messages.print_warning(piece)
      :timed_out => {}
      :ended => return
    }

    if is_last { return }
  }
}

shared port Killed = Flag { set, is_set }

type Flag { value: Bool = false }

fn Flag.set(edit self) { @value = true }

fn Flag.is_set(self) -> Bool { @value }
