// Works through the designs in order, and says what became of each.
import cli
import io
import ./converter
import ./output
import ./relay { Design }

// Returns the exit code: 0 if every design is whole, 1 if one isn't, and 2 if it couldn't begin.
pub fn run(program: cli.Setting, out: Path, paths: [Path]) -> u8 {
  folder = output.Folder.open(out) catch e {
    say(if e.reason is :busy { "Another run is using {out.display()}." } else { e.unquoted() })
    return 2
  }

  designs = paths.map(path => Design { name: file_name(path), path })
  var whole = 0
  for index, design in designs {
    say("[{index + 1}/{designs.size}] {design.name}")
    outcome = convert_and_tidy(program, design, folder) catch e {
      // Neither is the design's fault, so the rest would fail too.
      say(match e {
        converter.CannotStart(cause) => "Can't run {program.text()}: {cause.reason}"
        io.Error(cause) => "Can't save: {cause.unquoted()}"
      })

      break
    }

    match outcome {
      :whole => {
        whole += 1
        say("  saved {output.whole_name(design.name)}")
      }
      :failed(why) => say("  failed: {why}")
    }
  }

  say("Converted {whole} of {designs.size}.")
  if whole == designs.size { 0 } else { 1 }
}

fn convert_and_tidy(program: cli.Setting, design: Design, folder: output.Folder) -> relay.Outcome {
  outcome = relay.convert(program, design, folder) catch e {
    folder.discard_draft()
    fail e
  }

  folder.discard_draft()
  outcome
}

fn file_name(path: Path) -> Text {
  text = path.display()
  (before, after) = text.cut_last('/')
  copy (after else before)
}

fn say(line: Str) { io.print_error(line) }
