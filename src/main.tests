// These tests run the real main on a simulated machine, with a scripted converter.
import exec { Script, ScriptStep }
import io
import server/scenarios { CommandResult, main_host, read_file, run_command }

with scenarios

const red = "color red\nstitch 1 1\nstitch 2 2\n"
const green = "color green\nstitch 3 3\n"
const blue = "color blue\nstitch 4 4\n"
const whole = "{red}{green}{blue}end\n"

const both = "-c convert -o out rose fern"

// Unless a test says otherwise, each design takes 30 s, and its colors change at 10 s and 20 s.
fn with_designs(scene: fn()) {
  scenarios.run(main, autostart: false, files: [("rose", ""), ("fern", "")], () => {
    Exec.register("convert", Script { steps: steady_steps(), ignores_signals: true })
    scene()
  })
}

fn steady_steps() -> List<ScriptStep> {
  [:stdout(red), :sleep(10s), :stdout(green), :sleep(10s), :stdout(blue), :sleep(10s)]
    + [ScriptStep.stdout("end\n")]
}

fn rose_plays(steps: List<ScriptStep>, code: Int = 0) {
  Exec.register_once("convert", Script { steps, code, ignores_signals: true }, ["rose"])
}

// Lists the output folder, with hidden files.
fn saved() -> Text {
  main_host().run_function(() => io.list_names("out").join(" "))
}

test "each design is saved under its own name" {
  with_designs(() => {
    stderr = """
      [1/2] rose
        saved rose.stitches
      [2/2] fern
        saved fern.stitches
      Converted 2 of 2.

      """
    expect run_command(both) == CommandResult { stderr }
    expect saved() == "fern.stitches rose.stitches" and read_file("out/rose.stitches") == whole
  })
}

table Failure | text: Text         | code: Int | message: Str {
  silent      | ""                 | 0         | "the stitches stop before their end line"
  truncated   | "{red}{green}"     | 0         | "the stitches stop before their end line"
  torn_end    | "{red}end"         | 0         | "the stitches stop before their end line"
  crashed     | "{red}{green}"     | 3         | "the converter exited with 3"
  late_crash  | whole              | 3         | "the converter exited with 3"
  garbled     | "{red}oops\nend\n" | 0         | "line 4 of the stitches: expected color"
  overlong    | "{whole}{whole}"   | 0         | "line 9 of the stitches: nothing can follow"
}

test "a design that isn't whole leaves no file, and the batch goes on" {
  failure = each(Failure.all)
  with_designs(() => {
    rose_plays([:stdout(failure.text)], failure.code)
    run = run_command(both)
    expect run.exit_code == 1 and run.stderr.contains("  failed: {failure.message}")
    expect saved() == "fern.stitches"
  })
}

test "a converter that can't be run stops the batch" {
  with_designs(() => {
    Exec.register("convert", Script { runnable: false })
    stderr = "[1/2] rose\nCan't run convert: it isn't a program\nConverted 0 of 2.\n"
    expect run_command(both) == CommandResult { exit_code: 1, stderr }
    expect saved() == ""
  })
}
