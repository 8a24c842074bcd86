// What the program prints, for scenes to compare with.
import server/scenarios { CommandResult }

pub const touched =
  "  note: the design was touched or unreadable, so the next run may convert it again\n"

pub const design_changed = "  failed: the design changed during its conversion\n"

pub fn in_the_way(name: Str) -> Text {
  "  failed: {name} is in the way; move it, or use another output folder\n"
}

// The rest are whole runs. In all but `refused`, the batch is one design.
pub const skipped = CommandResult {
  stdout: "Skipping 1 design already converted.\nDone: 1 of 1.\n",
}

// The design is named as the file is without its ending, unless `from` names it.
pub fn converted(file: Str, from: Str? = none, with_note: Bool = false) -> CommandResult {
  design = from else file.cut_last('.').0
  note = if with_note { touched } else { "" }
  CommandResult { stdout: "[1/1] {design}\n  saved {file}\n{note}Done: 1 of 1.\n" }
}

fn not_converted(design: Str, lines: Str) -> CommandResult {
  stdout = "[1/1] {design}\n{lines}Done: 0 of 1. Run the same command again for the rest.\n"
  CommandResult { exit_code: 1, stdout }
}

pub fn changed(design: Str) -> CommandResult {
  not_converted(design, "{design_changed}  discarded\n")
}

pub fn blocked(design: Str, by: Str) -> CommandResult { not_converted(design, in_the_way(by)) }

pub fn refused(why: Str) -> CommandResult {
  CommandResult { exit_code: 2, stdout: "Can't start: {why}\n" }
}

pub fn refused_as_result(design: Str) -> CommandResult {
  refused("{design} is a result in the output folder, and not a design")
}
