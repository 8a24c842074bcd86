// Works through the designs in order, and says what became of each.
import cli
import io
import ./converter
import ./forms { Form }
import ./messages { Messages }
import ./naming
import ./output
import ./plan { Design }
import ./presses { Presses }
import ./refusals { Refused }
import ./relay

// Whether this run has found the design at this path done, or has saved it whole.
spec fn is_converted(path: Path) -> Bool {
  (any output.Folder.is_done(_, _, checked) returned true { identical(checked, path) })
    or (any relay.convert(_, design, _) returned :whole(_) { identical(design.path, path) })
}

// Returns the exit code: 0 if every design is whole, 1 if one isn't, and 2 if it couldn't begin.
pub fn run(program: cli.Setting, out: Path, form: Form, paths: [Path]) -> u8 {
  // After any press, no new design starts. It asks afresh each time.
  claim before relay.convert(_, _, _) { last Presses.urgency returned :finish_batch }
  claim before relay.convert(_, _, _) {
    (after prepare(_, _, _) returned _ { Presses.urgency called })
      and (after relay.convert_and_tidy(_, _, _) returned _ { Presses.urgency called })
      and (after relay.convert_and_tidy(_, _, _) failed _ { Presses.urgency called })
  }

  // Each design is announced before it starts, so a press from then on is told of it.
  claim before relay.convert(_, _, _) { last presses.announce_design returned true }

  // Whatever it makes, renames or removes is directly in the output folder.
  claim before io.make_folders(made, _) { identical(made, out) }
  claim before io.create_new(path, _) { output.is_in(out, path) }
  claim before io.remove(path, _) { output.is_in(out, path) }
  claim before io.rename(from, to, _) { output.is_in(out, from) and output.is_in(out, to) }

  // It saves in the form that was asked for. No machine file gets a name like a sample's.
  claim before relay.convert(_, design, folder) {
    folder.form == form and (form is :text or not naming.is_named_like_sample(design.name))
  }

  // A design is reported as it was saved, and nothing else gets a note.
  claim before report_saved(_, _, has_receipt) {
    last relay.convert_and_tidy returned outcome and outcome == :whole(has_receipt)
  }

  claim never uses Messages.say_with_note except [report_saved]

  // It reports success only if every design is converted.
  claim if result == 0 {
    every path in paths { is_converted(path) }
  }

  claim after Messages.say_with_note(_, _) returned _ { Messages.say called }
  claim (result == 0)
    == (last Messages.say(line) returned _ and line == "Done: {paths.size} of {paths.size}.")
  claim if result != 0 {
    last Messages.say(line) returned _ and not line.starts_with("Done: {paths.size} of")
  }

  (folder, designs) = prepare(out, form, paths) catch e {
    Messages.say(match e {
      Refused(refused) => "Can't start: {refused.reason}"
      io.Error(cause) if cause.reason is :canceled => "Stopped before the first design."
      io.Error(cause) => "Can't start: {cause.unquoted()}"
    })

    return 2
  }

  skipped = paths.size - designs.size
  if skipped > 0 {
    Messages.say("Skipping {skipped.with_noun("design", "designs")} already converted.")
  }

  var whole = 0
  for index, design in designs {
    invariant 0 <= whole <= index
    invariant if whole == index {
      every earlier in designs[..index] { is_converted(earlier.path) }
    }

    if not presses.announce_design("[{index + 1}/{designs.size}] {design.name}") { break }
    outcome = relay.convert_and_tidy(program, design, folder) catch e {
      Messages.say(match e {
        converter.CannotStart(cause) => "Can't run {program.text()}: {cause.reason}"
        io.Error(cause) => "Disk error: {cause.unquoted()}"
      })

      break
    }

    match outcome {
      :whole(has_receipt) => {
        whole += 1
        report_saved(form, design, has_receipt)
      }
      :sample(colors) => Messages.say(
        "  kept {colors.with_noun("color", "colors")} as {naming.sample_name(form, design.name)}"
      )
      :discarded => Messages.say("  discarded")
      :not_begun => {}
    }
  }

  folder.close()
  left = designs.size - whole
  advice = if left > 0 { " Run the same command again for the rest." } else { "" }
  Messages.say("Done: {paths.size - left} of {paths.size}.{advice}")
  if left == 0 { 0 } else { 1 }
}

fn report_saved(form: Form, design: Design, has_receipt: Bool) {
  claim has_receipt == (Messages.say_with_note never called)

  line = "  saved {naming.whole_name(form, design.name)}"
  note = "the design was touched or unreadable, so the next run may convert it again"
  if has_receipt { Messages.say(line) } else { Messages.say_with_note(line, note) }
}

// Takes the output folder, and returns it with the designs that are left to do.
fn prepare(out: Path, form: Form, paths: [Path]) -> (output.Folder, List<Design>) {
  claim if succeeds {
    result.1.size <= paths.size and every path in paths {
      is_converted(path) or any design in result.1 { identical(design.path, path) }
    }
  }

  claim if succeeds {
    identical(result.0.path, out) and result.0.form == form and every design in result.1 {
      form is :text or not naming.is_named_like_sample(design.name)
    }
  }

  designs = plan.designs(paths, out, form)
  folder = output.Folder.open(out, form) catch io.Error { reason: :busy, .. } {
    fail Refused { reason: "another run is using {out.display()}" }
  }

  left = plan.remaining(designs, folder) catch e {
    folder.close()
    fail e
  }

  (folder, left)
}
