// Relays one design's stitches from the converter to the output folder, and decides what to keep.
import cli
import exec
import io
import tasks
import ./converter { Converter, Ending }
import ./failures { Failure }
import ./fingerprint { Digest, Version }
import ./format
import ./forms { Form }
import ./output
import ./plan { Design }
import ./presses { Presses, Urgency }
import ./stitches { Scanner }

// Without a receipt, a whole design doesn't count as done in the next run.
pub type Outcome = whole(has_receipt: Bool) | sample(colors: Int) | discarded | not_begun

// What came of a conversion. `source` is the design's digest, if it's known to have been untouched.
type Verdict = whole(source: Digest?) | color_change | failed(Failure)

// What a draft is to become.
type Decision = whole(source: Digest?) | sample | discarded

// Reports a failure of the design itself. It fails only if the rest of the batch would fail too.
pub fn convert_and_tidy(program: cli.Setting, design: Design, folder: output.Folder) -> Outcome {
  // A draft that wasn't renamed is removed. If the disk refuses that too, the failure is passed on.
  claim after io.create_new(_, _) returned _ {
    io.rename returned _ or output.Folder.discard_draft called
  }

  // That includes a sheet's, when only its machine file was renamed.
  claim convert never failed or output.Folder.discard_draft called

  claim if succeeds { output.Folder.discard_draft never failed }

  claim if succeeds and result is :whole(_) {
    any convert(_, converted, _) returned made { identical(converted, design) and made == result }
  }

  // Nothing is written after the last sync of a file that's renamed.
  claim before io.rename(_, _, _) {
    after io.File.add(_, _) returned _ { io.File.sync returned _ }
  }

  outcome = convert(program, design, folder) catch e {
    // The last press makes whatever was under way fail.
    is_stopping = tasks.is_canceled()
    folder.discard_draft()
    return match e {
      io.Error(cause) if may_leave_half_a_pair(folder.form, cause) => fail cause
      _ if is_stopping => :discarded
      output.InTheWay(file) => {
        failures.report(:in_the_way(file.name))
        :not_begun
      }
      fingerprint.Unreadable(file) => {
        failures.report(:unreadable(file.cause))
        :discarded
      }
      converter.CannotStart(cause) => fail cause
      io.Error(cause) => fail cause
    }
  }

  if outcome is :discarded { folder.discard_draft() }
  outcome
}

// A disk that itself fails may do so between a pair's steps, and "discarded" wouldn't be true then.
fn may_leave_half_a_pair(form: Form, cause: io.Error) -> Bool {
  form is :dst and cause.reason is not :canceled
}

fn convert(program: cli.Setting, design: Design, folder: output.Folder) -> Outcome {
  // Only a converter that succeeded gets the real name, and only the second press makes a sample.
  claim before output.Folder.save_whole(_, _, name, _) {
    name == design.name and exec.wait_for_end returned :exited(0)
  }

  // Nothing is converted, replaced or removed if a file of the user's is in the way.
  claim before Converter.start(_, _) {
    output.Folder.take_over_names(folder, design.name) returned _
  }

  claim before io.rename(_, _, _) {
    output.Folder.take_over_names(folder, design.name) returned _
  }

  claim before io.remove(_, _) {
    output.Folder.take_over_names(folder, design.name) returned _
  }

  // A receipt is only for a digest that the design had both before the converter ran and after it.
  claim before Converter.start(_, _) { fingerprint.version.calls.size == 1 }
  claim before Converter.kill(_) { fingerprint.version.calls.size == 1 }
  claim before fingerprint.version(path) { identical(path, design.path) }
  claim before output.Folder.save_whole(_, _, _, source) {
    if source is some(digest) {
      fingerprint.version.calls.size == 2
        and every fingerprint.version(_) returned found { found.digest() == digest }
    }
  }

  // And a design that wasn't edited does get one.
  claim before output.Folder.save_whole(_, _, _, source) {
    source is not none
      or (any fingerprint.version(_) returned found { found.digest() is none })
      or any fingerprint.version(_) returned first {
        any fingerprint.version(_) returned second { first != second }
      }
  }

  // A design that has changed between the two never gets its real name.
  claim before output.Folder.save_whole(_, _, _, _) {
    fingerprint.version.calls.size == 2 and after fingerprint.version(_) returned first {
      every fingerprint.version(_) returned second { not fingerprint.has_changed(first, second) }
    }
  }

  claim before output.Folder.save_sample(_, _, _) { last Presses.urgency returned :finish_color }

  // What's saved under a design's name came from that design, and the last press saves nothing.
  claim before Converter.start(_, path) { identical(path, design.path) }
  claim before output.Folder.save_sample(_, _, name) { name == design.name }
  claim before output.Folder.save_whole(_, _, _, _) {
    last Presses.urgency returned urgency and urgency is not :stop_now
  }

  claim before io.rename(_, _, _) {
    Converter.kill returned _ and after Converter.kill(_) returned _ { Presses.urgency called }
  }

  // The outcome says what was saved.
  claim if succeeds and result is not :discarded {
    after io.create_new(_, _) returned _ { io.rename returned _ }
  }

  claim if succeeds {
    (result is :whole(_)) == (output.Folder.save_whole returned _)
      and (result is :sample(_)) == (output.Folder.save_sample returned _)
  }

  claim if succeeds and result is :whole(has_receipt) {
    every output.Folder.save_whole(_, _, _, source) returned _ {
      has_receipt == (source is not none)
    }
  }

  // It touches nothing outside the folder.
  claim before io.create_new(path, _) { output.is_in(folder.path, path) }
  claim before io.remove(path, _) { output.is_in(folder.path, path) }
  claim before io.rename(from, to, _) {
    output.is_in(folder.path, from) and output.is_in(folder.path, to)
  }

  // However it ends, a converter that started is killed.
  claim after Converter.start(_, _) returned _ { Converter.kill called }

  // Nothing is written after the last sync of a file that's renamed.
  claim before io.rename(_, _, _) {
    after io.File.add(_, _) returned _ { io.File.sync returned _ }
  }

  // Nothing is written to a file once it has a visible name.
  claim before io.File.add(_, _) { io.rename never called }
  claim before io.File.resize(_, _) { io.rename never called }

  folder.take_over_names(design.name)
  at_start = fingerprint.version(design.path)
  var draft = folder.new_draft()
  outcome = fill_and_save(program, design, at_start, folder, edit draft) catch e {
    draft.close()
    fail e
  }

  draft.close()
  outcome
}

fn fill_and_save(
  program: cli.Setting,
  design: Design,
  at_start: Version,
  folder: output.Folder,
  edit draft: output.Draft,
) -> Outcome {
  proved require draft.scanner.seen == draft.written and draft.form() == folder.form

  converter = Converter.start(program, design.path)
  ending = converter.read_into(edit draft)
  verdict = judge(ending, draft.scanner, design.path, at_start)
  urgency = Presses.urgency()
  if urgency is not :stop_now and verdict is :failed(failure) { failures.report(failure) }

  match decide(urgency, verdict, draft.scanner.finished_colors) {
    :whole(source) => {
      folder.save_whole(draft, design.name, source)
      :whole(source is not none)
    }
    :sample => {
      prove format.is_whole_colors(draft.written[..draft.scanner.finished_bytes])
      folder.save_sample(draft, design.name)
      :sample(draft.scanner.finished_colors)
    }
    :discarded => :discarded
  }
}

// If the stitches are good, this looks at the design again, to see that it's still `at_start`.
fn judge(ending: Ending, scanner: Scanner, design: Path, at_start: Version) -> Verdict {
  claim if succeeds {
    (result is :whole(_) | :failed(:design_changed))
      == (format.is_design(scanner.seen) and ending is :exited(:exited(0)))
  }

  match ending {
    :exited(:exited(0)) if scanner.is_whole() => {
      at_end = fingerprint.version(design)
      if fingerprint.has_changed(at_start, at_end) { return :failed(:design_changed) }
      :whole(fingerprint.digest_if_untouched(at_start, at_end))
    }
    :exited(:exited(0) | :timed_out | :gone) => :failed(:cut_short)
    :exited(:exited(code)) => :failed(:exited(code))
    :exited(:killed(signal)) => :failed(:killed(signal))
    :bad_line(bad) => :failed(:bad_line(bad))
    :color_change => :color_change
  }
}

// A sample doesn't depend on how the converter ended, since its colors were finished before that.
fn decide(urgency: Urgency, verdict: Verdict, finished_colors: Int) -> Decision {
  claim if urgency is :stop_now { result is :discarded }
  claim if result is :whole(source) { verdict == :whole(source) }

  // Short of the last press, good work isn't thrown away.
  claim if urgency is not :stop_now and verdict is :whole(_) { result is :whole(_) }
  claim if urgency is :finish_color and finished_colors > 0 { result is not :discarded }

  if urgency is :stop_now { return :discarded }
  if verdict is :whole(source) { return :whole(source) }
  if urgency is :finish_color and finished_colors > 0 { return :sample }

  :discarded
}
