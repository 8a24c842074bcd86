// The ways that one design can fail without stopping the batch.
import io
import ./messages { Messages }
import ./stitches { BadLine }

pub type Failure =
  | in_the_way(name: Text)
  | unreadable(io.Error)
  | bad_line(BadLine)
  | cut_short
  | exited(code: Int)
  | killed(signal: Int)
  | design_changed

pub fn report(failure: Failure) { Messages.say("  failed: {reason(failure)}") }

fn reason(failure: Failure) -> Text {
  match failure {
    :in_the_way(name) => "{name} is in the way; move it, or use another output folder"
    :unreadable(cause) => "{cause.unquoted()}"
    :bad_line(bad) => "line {bad.number} of the stitches: {bad.problem.message}"
    :cut_short => "the stitches stop before their end line"
    :exited(code) => "the converter exited with {code}"
    :killed(signal) => "the converter was killed by signal {signal}"
    :design_changed => "the design changed during its conversion"
  }
}
