// A batch that nobody interrupts: what's saved, which failures stop it, and its output folder.
import exec { Script }
import server/scenarios { CommandResult, read_file, remove_file, set_disk_fault, wait, write_file }
import ../main { with_cat, with_designs }
import ./support/commands { Form, run_on, start_on }
import ./support/designs { both, conversions, green, in_red, red, rose_plays, whole }
import ./support/folder { saved }
import ./support/reports { converted, refused, skipped }

with scenarios

table Failure | text: Text         | code: Int | message: Str {
  silent      | ""                 | 0         | "the stitches stop before their end line"
  truncated   | "{red}{green}"     | 0         | "the stitches stop before their end line"
  torn_end    | "{red}end"         | 0         | "the stitches stop before their end line"
  crashed     | "{red}{green}"     | 3         | "the converter exited with 3"
  late_crash  | whole              | 3         | "the converter exited with 3"
  garbled     | "{red}oops\nend\n" | 0         | "line 4 of the stitches: expected color"
  overlong    | "{whole}{whole}"   | 0         | "line 9 of the stitches: nothing can follow"
}

test "each design is saved under its own name" {
  with_designs(() => {
    stdout = """
      [1/2] rose
        saved rose.stitches
      [2/2] fern
        saved fern.stitches
      Done: 2 of 2.

      """
    expect run_on(both) == CommandResult { stdout }
    expect saved() == "fern.stitches rose.stitches" and read_file("out/rose.stitches") == whole
  })
}

test "a design that isn't whole leaves no file, and the batch goes on" {
  failure = each(Failure.all)
  with_designs(() => {
    rose_plays([:stdout(failure.text)], failure.code)
    run = run_on(both)
    expect run.exit_code == 1 and run.stdout.contains("  failed: {failure.message}")
    expect saved() == "fern.stitches"
  })
}

test "a design that isn't whole leaves neither a machine file nor a sheet" {
  failure = each(Failure.all)
  with_designs(() => {
    rose_plays([:stdout(failure.text)], failure.code)
    run = run_on(both, :dst)
    expect run.exit_code == 1 and run.stdout.contains("  failed: {failure.message}")
    expect saved() == "fern.colors fern.dst"
  })
}

test "each way to break the format is reported, with its line" {
  with_cat(() => {
    write_file("odd", "color red\nstitch 1.5 2\nend\n")
    write_file("bare", "stitch 1 1\nend\n")
    write_file("empty", "color red\ncolor gold\nstitch 1 1\nend\n")
    write_file("more", "color red\nstitch 1 1\nend\nend\n")
    write_file("long", "color {"x".repeat(995)}\nstitch 1 1\nend\n")
    write_file("torn", "color red\nstitch 1 1\nend")
    stdout = """
      [1/6] odd
        failed: line 2 of the stitches: expected color NAME, stitch X Y, jump X Y or end
        discarded
      [2/6] bare
        failed: line 1 of the stitches: a design has to start with a color
        discarded
      [3/6] empty
        failed: line 2 of the stitches: a color needs at least one stitch or jump
        discarded
      [4/6] more
        failed: line 4 of the stitches: nothing can follow the end
        discarded
      [5/6] long
        failed: line 1 of the stitches: a line can have at most 1,000 bytes
        discarded
      [6/6] torn
        failed: the stitches stop before their end line
        discarded
      Done: 0 of 6. Run the same command again for the rest.

      """
    expect run_on("odd bare empty more long torn") == CommandResult { exit_code: 1, stdout }
  })
}

test "a design that goes missing before its turn doesn't stop the batch" {
  with_cat(() => {
    for name in ["rose", "logo", "fern"] { write_file(name, in_red) }
    process = start_on("rose logo fern")
    wait(5s)
    remove_file("logo")
    expect process.wait_for_exit(2m) == 1 and saved() == "fern.stitches rose.stitches"
    expect process.stdout().contains("[2/3] logo\n  failed: the converter exited with 1\n")
  })
}

test "a design that the disk can't read fails, and doesn't stop the batch" {
  with_designs(() => {
    write_file("rose", "red")
    Disk.read_at_yielding.answer_next(:failed(:other))
    run = run_on(both)
    expect run.exit_code == 1 and run.stdout.contains("  failed: ./rose: ")
    expect saved() == "fern.stitches"
  })
}

test "a converter that can't be run stops the batch" {
  with_designs(() => {
    Exec.register("convert", Script { runnable: false })
    stdout = """
      [1/2] rose
      Can't run convert: it isn't a program
      Done: 0 of 2. Run the same command again for the rest.

      """
    expect run_on(both) == CommandResult { exit_code: 1, stdout }
    expect saved() == ""
  })
}

test "a full disk stops the batch, and leaves no partial file" {
  with_designs(() => {
    process = start_on(both)
    wait(35s)
    set_disk_fault(:full)
    expect process.wait_for_exit(1m) == 1 and process.stdout().contains("Disk error: ")
    expect saved() == "rose.stitches" and Exec.signals.has(:kill)
  })
}

test "a disk error stops the batch before the next design" {
  with_designs(() => {
    process = start_on(both)
    wait(5s)
    set_disk_fault(:full)
    expect process.wait_for_exit(1m) == 1 and saved() == "" and conversions() == 1
    expect not process.stdout().contains("fern")
  })
}

test "a design's name can't send the terminal a command" {
  with_designs(() => {
    write_file("a\u{1b}[2J", "")
    expect run_on("'a\u{1b}[2J'").stdout.starts_with("[1/1] a\u{fffd}[2J\n")
  })
}

test "the batch finishes even if nobody reads its messages any more" {
  with_designs(() => {
    process = start_on(both)
    process.close_output()
    expect process.wait_for_exit(2m) == 0 and saved() == "fern.stitches rose.stitches"
  })
}

test "an output folder's path may end in a dot" {
  (out, stitches) = each(("fresh/.", "fresh/rose.stitches"), ("./.", "rose.stitches"))
  with_designs(() => {
    expect run_on("rose", :text, out) == converted("rose.stitches")
    expect read_file(stitches) == whole
  })
}

test "however the output folder is spelled, it's made, locked and used as the same folder" {
  out = "{each("", "./")}out{each("", "/", "/.")}{each("", "/", "/.")}"
  (form, names) = each((Form.text, "rose.stitches"), (:dst, "rose.colors rose.dst"))
  with_designs(() => {
    process = start_on("rose", form, out)
    wait(1s)
    expect run_on("rose", form) == refused("another run is using out")
    expect process.wait_for_exit(1m) == 0 and saved() == names
    expect run_on("rose", form) == skipped and run_on("rose", form, out) == skipped
  })
}
