// The designs that scenes convert, and the scripted converter that plays them.
import exec { Script, ScriptStep }
import file_details
import system { FileTime }
import server/scenarios { main_host }

with scenarios

pub const red = "color red\nstitch 1 1\nstitch 2 2\n"
pub const green = "color green\nstitch 3 3\n"
pub const blue = "color blue\nstitch 4 4\n"
pub const whole = "{red}{green}{blue}end\n"

pub const in_red = "{red}end\n"
pub const in_green = "{green}end\n"

pub const one_color = "{red}SAMPLE ONLY: 1 color of an unfinished design\n"
pub const two_colors = "{red}{green}SAMPLE ONLY: 2 colors of an unfinished design\n"

pub const both = "rose fern"

pub fn steady_steps() -> List<ScriptStep> {
  [:stdout(red), :sleep(10s), :stdout(green), :sleep(10s), :stdout(blue), :sleep(10s)]
    + [ScriptStep.stdout("end\n")]
}

pub fn rose_plays(steps: List<ScriptStep>, code: Int = 0) {
  Exec.register_once("convert", Script { steps, code, ignores_signals: true }, ["rose"])
}

// Counts the starts of the converter, and not those of the go-between.
pub fn conversions() -> Int { Exec.calls.count(words => words[0] == "convert") }

pub fn set_date(path: Str, from_now: Duration) {
  main_host().run_function(() => {
    date = FileTime.of(Clock.now() + from_now)
    file_details.set_times(system.any_path(path), date, date)
  })
}
