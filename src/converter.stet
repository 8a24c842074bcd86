// The user's converter, as a child process that writes one design's stitches to a pipe.
import cli
import exec
import net
import ./disk

// How long helpers get to finish writing after the converter exits by itself, as a `tee` needs to.
// A kill doesn't wait for this.
const helper_grace = 1s

const max_read_bytes = 65_536

pub data CannotStart { reason: Text }

pub type Converter { child: exec.Child, pipe: net.ConnId }

pub fn Converter.start(program: cli.Setting, design: Path) -> Converter {
  claim before exec.start(_, options) { options.group is :tree(_) }

  // Finding the program is a call on files too, and its disk may have hung.
  child = match disk.use(design, () => launch(program, design)) {
    :started(started) => started
    :not_runnable => fail CannotStart { reason: "it isn't a program" }
    :failed(cause) => fail CannotStart { reason: "{cause}" }
  }

  pipe = Exec.stream(child, :output) else panic("the output is a pipe")
  Converter { child, pipe }
}

fn launch(program: cli.Setting, design: Path) -> exec.StartResult {
  options = exec.Start {
    output: :pipe,
    error: :inherit,
    // A tree has its own process group, where the keyboard's signals don't reach. It also ends
    // with the converter, including helpers that have left the group or lost their parent.
    group: :tree(helper_grace),
  }

  exec.start("{program.setting()} {exec.any_argument(design)}", options)
}

// Returns the next piece of output, or none if there will be no more. Only the pipe decides that,
// and not the converter's exit, so that its last words are read even if it has died.
pub fn Converter.read(self) -> List<u8>? {
  var piece = List<u8>()
  if Net.read(@pipe, edit piece, max_read_bytes) is :ok(_) { piece } else { none }
}

pub fn Converter.wait(self) -> exec.StopResult { exec.wait_for_end(@child) }

// Kills whatever is still running, and waits for it to be gone.
pub fn Converter.kill(self) {
  // It's the signal that can't be ignored, with no time to linger.
  claim exec.stop(@child, :kill, 0s) called

  _ = exec.stop(@child, :kill, 0s)
}
