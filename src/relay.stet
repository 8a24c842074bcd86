// Relays one design's stitches from the converter to the output folder.
import cli
import exec
import tasks
import ./converter { Converter }
import ./output
import ./plan { Design }
import ./stitches { Scanner }

pub type Outcome = whole | discarded | failed(Text)

// Why the relay stopped reading.
type Ending = exited(exec.StopResult) | bad_line(stitches.BadLine)

// A converter that closes its output too soon gets this long to exit, so that we can say how.
const exit_wait = 2s

pub fn convert(program: cli.Setting, design: Design, folder: output.Folder) -> Outcome {
  draft = folder.new_draft()
  converter = Converter.start(program, design.path)
  var scanner = Scanner.new()
  ending = copy_stitches(converter, edit scanner, draft)
  converter.kill()

  if tasks.is_canceled() { return :discarded }
  if not (scanner.is_whole() and ending is :exited(:exited(0))) { return :failed(explain(ending)) }

  folder.save_whole(draft, design.name)
  :whole
}

fn copy_stitches(converter: Converter, edit scanner: Scanner, draft: output.Draft) -> Ending {
  // A converter that never pauses would otherwise keep the presses from being heard.
  while tasks.yield_now() and converter.read() is some(piece) {
    draft.add(piece)
    _ = scanner.feed(piece, stops_at_change: false) catch e { return :bad_line(e) }
  }

  limit = if scanner.is_whole() { forever } else { exit_wait }
  :exited(tasks.limit_waits(limit, () => converter.wait()))
}

fn explain(ending: Ending) -> Text {
  match ending {
    :exited(:exited(0) | :timed_out | :gone) => "the stitches stop before their end line"
    :exited(:exited(code)) => "the converter exited with {code}"
    :exited(:killed(signal)) => "the converter was killed by signal {signal}"
    :bad_line(bad) => "line {bad.number} of the stitches: {bad.problem.message}"
  }
}
