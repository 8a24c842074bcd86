// A second copy of this program, which stands between the relay and the converter. The converter
// needs a session of its own, where there's no /dev/tty. It also has to be in a tree, so that its
// helpers end with it. One start can't give both, so the go-between is the tree's root, and it
// starts the session.
import cli
import exec
import json
import sockets
import unix

// The variable that makes this program a go-between. It holds the converter's name.
const variable = "NEXTCOLOR_GO_BETWEEN_FOR"

pub fn command(design: Path) -> exec.Command { "/proc/self/exe {exec.any_argument(design)}" }

// What `command` needs among its variables.
pub fn setting(program: cli.Setting) -> exec.EnvVar {
  exec.EnvVar { name: variable, value: program.setting() }
}

// Returns the converter and its design, if this process is a go-between.
pub fn job() -> (Setting, Path)? {
  program = try Env.get(variable)
  [design] = Env.args() else return none
  (program, "{design}")
}

// Why the converter has no exit code. The go-between sends this on its descriptor 3, and then exits
// with `reported`. If it sends nothing, that code is the converter's own.
pub type Report = cannot_start(reason: Text) | killed(signal: Int)

pub Report is json.Json

pub const reported = 1

// Runs the converter, and returns its exit code.
pub fn run(program: Setting, design: Path) -> u8 {
  claim never uses files except [exec.start]
  claim (result == 0) == (exec.wait_for_end returned :exited(0))

  // A signal to every copy of this program, or to the converter's parent, mustn't lose the design.
  ignored = unix.SignalKind.all.filter(signal => signal.can_be_received)
  sockets.receive_signals(ignored, _ => start_and_wait(program, design))
}

fn start_and_wait(program: Setting, design: Path) -> u8 {
  claim (result == 0) == (exec.wait_for_end returned :exited(0))

  options = exec.Start {
    output: :inherit,
    error: :inherit,
    group: :new_session,
    settings: [exec.unset(variable)],
  }

  child = match exec.start("{program} {exec.any_argument(design)}", options) {
    :started(started) => started
    :not_runnable => return report(:cannot_start("it isn't a program"))
    :failed(cause) => return report(:cannot_start("{cause}"))
  }

  // The relay can't see the stitches end while we hold their pipe too.
  if Exec.standard_stream(:output) is :ok(stitches) { Net.close(stitches) }

  match exec.wait_for_end(child) {
    :exited(code) => u8(code)
    :killed(signal) => report(:killed(signal))
    :gone | :timed_out => panic("nothing else waits for the converter, or cuts this wait short")
  }
}

// If this fails, the exit code still fails the design.
fn report(news: Report) -> u8 {
  if Exec.inherited("3") is :ok(relay) { _ = Net.write(relay, json.encode(news)) }
  reported
}
