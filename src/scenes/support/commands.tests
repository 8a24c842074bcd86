// Runs the program as a user would, on the simulated machine.
import server/scenarios { CommandResult, HostProcess, run_command, start_command, wait }

pub table Form | option: Str {
  text         | ""
  dst          | "--dst"
}

// `designs` are quoted as in a shell.
fn command(designs: Str, form: Form = :text, out: Str = "out") -> Text {
  "{form.option} -c convert -o {out} {designs}"
}

pub fn run_on(designs: Str, form: Form = :text, out: Str = "out") -> CommandResult {
  run_command(command(designs, form, out))
}

// Returns once it has made the `presses`, which are timed from the start.
pub fn start_on(
  designs: Str,
  form: Form = :text,
  out: Str = "out",
  presses: [Duration] = [],
) -> HostProcess {
  process = start_command(command(designs, form, out))
  press_at(process, presses)
  process
}

// Presses Ctrl-C at each of these times from now.
pub fn press_at(process: HostProcess, times: [Duration]) {
  var now = 0s
  for time in times {
    wait(time - now)
    now = time
    process.signal(:int)
  }
}
