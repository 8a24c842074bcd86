// Runs the program as a user would, on the simulated machine.
import server/scenarios { CommandResult, HostProcess, run_command, start_command }

pub table Form | option: Str {
  text         | ""
  dst          | "--dst"
}

// `designs` are quoted as in a shell.
fn command(designs: Str, form: Form = :text, out: Str = "out") -> Text {
  "{form.option} -c convert -o {out} {designs}"
}

pub fn run_on(designs: Str, form: Form = :text, out: Str = "out") -> CommandResult {
  run_command(command(designs, form, out))
}

pub fn start_on(designs: Str, form: Form = :text, out: Str = "out") -> HostProcess {
  start_command(command(designs, form, out))
}
