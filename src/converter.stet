// The user's converter, as a child process that writes one design's stitches to a pipe.
part converter/helpers

import cli
import exec
import io
import json
import net
import sockets
import tasks
import ./disk
import ./go_between
import ./messages
import ./pipes { Backlog, Pipe }

const max_report_bytes = 65_536

// How soon we stop waiting for warnings from a helper that couldn't be killed.
const warning_wait = 1s

pub data CannotStart { reason: Text }

// `child` is the go-between, whose output and errors are the converter's own. Nothing is written
// to its `input`, which closes when it ends, however that happens, and even if helpers are left.
pub type Converter {
  child: exec.Child,
  input: net.ConnId,
  stitches: Pipe,
  warnings: Pipe?,
  reports: net.Conn,
}

pub fn Converter.start(program: cli.Setting, design: Path) -> Converter {
  claim before exec.start(_, options) { options.group is :tree(_) }

  (reports, far_end) = match Sockets.pair() {
    :ok(ours, theirs) => (ours, theirs)
    :failed(cause) => fail CannotStart { reason: "{cause}" }
  }

  // Loading the go-between is a call on files too, and its disk may have hung.
  key = far_end.id().key()
  child = match disk.use(design, () => launch(program, design, key)) {
    :started(started) => started
    :not_runnable => fail CannotStart { reason: "it isn't a program" }
    :failed(cause) => fail CannotStart { reason: "{cause}" }
  }

  input = Exec.stream(child, :input) else panic("the input is a pipe")
  stitches = pipe_of(child, :output) else panic("the output is a pipe")
  Converter { child, input, stitches, warnings: pipe_of(child, :error), reports }
}

fn pipe_of(child: exec.Child, stream: exec.Stream) -> Pipe? {
  Pipe { stream, conn: try Exec.stream(child, stream) }
}

fn launch(program: cli.Setting, design: Path, far_end: net.ConnKey) -> exec.StartResult {
  // We pass its warnings on, since a write to our own pipe or terminal could kill it or pause it.
  // One to a file can't, and there it's we who could be held up.
  logs_to_file = (io.stat("/dev/stderr")?.kind == :file) catch _ { false }
  options = exec.Start {
    input: :pipe,
    output: :pipe,
    error: if logs_to_file { :inherit } else { :pipe },
    extra_fds: [far_end.id() else panic("disk.use stays on this core")],
    input_permit: exec.any_input(),
    settings: [go_between.setting(program)],
    // A tree has its own process group, where the keyboard's signals don't reach. A kill also
    // reaches helpers that have left the group or lost their parent. It's we who time them.
    group: :tree(forever),
  }

  exec.start(go_between.command(design), options)
}

// Returns the next piece of output, or none if there will be no more. Only the pipe decides that,
// and not the converter's exit, so that its last words are read even if it has died.
pub fn Converter.read(self) -> List<u8>? {
  if pipes.read(@stitches) is :bytes(piece) { piece } else { none }
}

// Returns how the converter ended, or fails if it turns out that it never started.
pub fn Converter.wait(self) -> exec.StopResult {
  ending = exec.wait_for_end(@child)
  if ending != :exited(go_between.reported) { return ending }

  var sent = List<u8>()
  _ = Net.read(@reports, edit sent, max_report_bytes)
  report = json.try_decode<go_between.Report>(sent.utf8_lossy()) else return ending
  match report {
    :cannot_start(reason) => fail CannotStart { reason }
    :killed(signal) => :killed(signal)
  }
}

// Runs `work`, and then kills the converter. Its warnings are passed on until then.
pub fn Converter.attend<R: Owned, E>(self, work: fn() -> R fails E) -> R fails E {
  with Killed = Flag {} {
    tasks.all(
      () => {
        outcome = tasks.cancel_when(work, () => @kill_late_helpers()) catch e {
          @kill()
          fail e
        }

        @kill()
        Killed.set()
        outcome
      },
      () => if @warnings is some(pipe) { pass_on_warnings(pipe) },
    ).0
  }
}

shared port Killed = Flag { set, is_set }

type Flag { value: Bool = false }

fn Flag.set(edit self) { @value = true }

fn Flag.is_set(self) -> Bool { @value }

fn pass_on_warnings(pipe: Pipe) {
  while tasks.yield_now() {
    // After the kill, one more read takes what's left in the pipe.
    is_last = Killed.is_set() and Backlog.is_empty(pipe.stream)
    match tasks.limit_waits(warning_wait, () => pipes.read(pipe)) {
      :bytes(piece) => messages.print_warning(piece)
      :timed_out => {}
      :ended => return
    }

    if is_last { return }
  }
}

// Kills whatever is still running, and waits for it to be gone.
pub fn Converter.kill(self) {
  // It's the signal that can't be ignored, with no time to linger.
  claim exec.stop(@child, :kill, 0s) called

  _ = exec.stop(@child, :kill, 0s)
}
