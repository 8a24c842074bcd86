// The user's converter, as a child process that writes one design's stitches to a pipe.
part converter/helpers, converter/reading, converter/warnings

import cli
import exec
import io
import json
import net
import sockets
import tasks
import ./disk
import ./go_between
import ./messages
import ./output
import ./pipes { Backlog, Pipe }
import ./presses { Presses }
import ./stitches { BadLine }

const max_report_bytes = 65_536

pub data CannotStart { reason: Text }

// `child` is the go-between, whose output and errors are the converter's own. Nothing is written
// to its `input`, which closes when it ends, however that happens, and even if helpers are left.
pub type Converter {
  child: exec.Child,
  input: net.ConnId,
  stitches: Pipe,
  warnings: Pipe?,
  reports: net.Conn,
}

pub fn Converter.start(program: cli.Setting, design: Path) -> Converter {
  claim before exec.start(_, options) { options.group is :tree(_) }

  (reports, far_end) = match Sockets.pair() {
    :ok(ours, theirs) => (ours, theirs)
    :failed(cause) => fail CannotStart { reason: "{cause}" }
  }

  // Loading the go-between is a call on files too, and its disk may have hung.
  key = far_end.id().key()
  child = match disk.use(design, () => launch(program, design, key)) {
    :started(started) => started
    :not_runnable => fail CannotStart { reason: "it isn't a program" }
    :failed(cause) => fail CannotStart { reason: "{cause}" }
  }

  input = Exec.stream(child, :input) else panic("the input is a pipe")
  stitches = pipe_of(child, :output) else panic("the output is a pipe")
  Converter { child, input, stitches, warnings: pipe_of(child, :error), reports }
}

fn pipe_of(child: exec.Child, stream: exec.Stream) -> Pipe? {
  Pipe { stream, conn: try Exec.stream(child, stream) }
}

fn launch(program: cli.Setting, design: Path, far_end: net.ConnKey) -> exec.StartResult {
  // We pass its warnings on, since a write to our own pipe or terminal could kill it or pause it.
  // One to a file can't, and there it's we who could be held up.
  logs_to_file = (io.stat("/dev/stderr")?.kind == :file) catch _ { false }
  options = exec.Start {
    input: :pipe,
    output: :pipe,
    error: if logs_to_file { :inherit } else { :pipe },
    extra_fds: [far_end.id() else panic("disk.use stays on this core")],
    input_permit: exec.any_input(),
    settings: [go_between.setting(program)],
    // A tree has its own process group, where the keyboard's signals don't reach. A kill also
    // reaches helpers that have left the group or lost their parent. It's we who time them.
    group: :tree(forever),
  }

  exec.start(go_between.command(design), options)
}

// Returns how the converter ended, or fails if it turns out that it never started.
fn Converter.wait(self) -> exec.StopResult {
  ending = exec.wait_for_end(@child)
  if ending != :exited(go_between.reported) { return ending }

  var sent = List<u8>()
  _ = Net.read(@reports, edit sent, max_report_bytes)
  report = json.try_decode<go_between.Report>(sent.utf8_lossy()) else return ending
  match report {
    :cannot_start(reason) => fail CannotStart { reason }
    :killed(signal) => :killed(signal)
  }
}

// Kills whatever is still running, and waits for it to be gone.
fn Converter.kill(self) {
  // It's the signal that can't be ignored, with no time to linger.
  claim exec.stop(@child, :kill, 0s) called

  _ = exec.stop(@child, :kill, 0s)
}
