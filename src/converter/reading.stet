// Reads the converter's stitches into a draft.
part of converter

// How the reading of the stitches ended.
pub type Ending = color_change | exited(exec.StopResult) | bad_line(BadLine)

// A converter that closes its output too soon gets this long to exit, so that we can say how.
const exit_wait = 2s

// Copies the stitches, and passes on the warnings meanwhile. However it ends, the converter and its
// helpers have been killed.
pub fn Converter.read_into(self, edit draft: output.Draft) -> Ending {
  proved require draft.scanner.seen == draft.written

  claim Converter.kill returned _
  claim draft.form() == (old draft).form() and identical(draft.path, old draft.path)

  // It reports success only if the go-between did, and an exit only once all has been scanned.
  claim if succeeds and result is :exited(:exited(0)) { exec.wait_for_end returned :exited(0) }
  claim if succeeds and result is :exited(_) { draft.scanner.seen == draft.written }

  with Backlog = pipes.BacklogState.new(), Killed = Flag {} {
    tasks.all(
      () => @copy_then_kill(edit draft),
      () => if @warnings is some(pipe) { pass_on_warnings(pipe) },
    ).0
  }
}

fn Converter.copy_then_kill(self, edit draft: output.Draft) -> Ending {
  proved require draft.scanner.seen == draft.written

  // A helper that held the pipe open would otherwise keep the copying from ever ending.
  ending = tasks.cancel_when(() => @copy_stitches(edit draft), () => @kill_late_helpers()) catch e {
    @kill()
    fail e
  }

  @kill()
  Killed.set()
  ending
}

fn Converter.copy_stitches(self, edit draft: output.Draft) -> Ending {
  proved require draft.scanner.seen == draft.written

  claim draft.form() == (old draft).form() and identical(draft.path, old draft.path)

  // Each piece that's read goes into the draft, once, before the next is read.
  claim before Converter.read(_) { output.Draft.add.calls.size == Converter.read.calls.size }
  claim before output.Draft.add(_, piece, _) {
    output.Draft.add.calls.size + 1 == Converter.read.calls.size
      and last Converter.read returned some(arrived)
      and arrived == piece
  }

  claim last Converter.read returned none
    or output.Draft.add.calls.size == Converter.read.calls.size

  // The scanner is asked to stop just if the second press was counted by the time the piece came.
  claim before output.Draft.add(_, _, stops_at_change) {
    stops_at_change == (last Presses.urgency returned :finish_color)
      and after Converter.read(_) returned _ { Presses.urgency called }
  }

  // Once it has stopped, nothing more is read or waited for.
  claim before Converter.read(_) { output.Draft.add never returned true }
  claim before Converter.wait(_) { output.Draft.add never returned true }
  claim if succeeds {
    (result is :color_change) == (output.Draft.add returned true)
  }

  // If the output was read to its end, all that was written has been scanned.
  claim if succeeds and result is :exited(_) { draft.scanner.seen == draft.written }

  // A converter that never pauses would otherwise keep the presses from being heard.
  while tasks.yield_now() and @read() is some(piece) {
    invariant draft.scanner.seen == draft.written and draft.form() == (old draft).form()

    stops_at_change = Presses.urgency() is :finish_color
    has_stopped = draft.add(piece, stops_at_change) catch BadLine(e) { return :bad_line(e) }

    if has_stopped { return :color_change }
  }

  limit = if draft.scanner.is_whole() { forever } else { exit_wait }
  :exited(tasks.limit_waits(limit, () => @wait()))
}

// Returns the next piece of output, or none if there will be no more. Only the pipe decides that,
// and not the converter's exit, so that its last words are read even if it has died.
fn Converter.read(self) -> List<u8>? {
  if pipes.read(@stitches) is :bytes(piece) { piece } else { none }
}
