// nextcolor --converter PROGRAM --out FOLDER DESIGN...
import cli
import tasks
import ./batch
import ./messages { Messages }

// Converts a batch of embroidery designs.
data Options {
  converter: cli.Setting,  // is given a design's path, and prints its stitches
  out: cli.File,           // where to save the stitches
  designs: Designs,
}

type Designs = List<cli.File> where it.size > 0

Options is cli.Cli {
  converter as "-c --converter PROGRAM"
  out as "-o --out FOLDER"
  designs as "DESIGN"
}

fn run(options: Options) -> u8 {
  designs = options.designs.map(design => design.path())
  exit_code = batch.run(options.converter, options.out.path(), designs)
  messages.wait_until_printed(forever)
  exit_code
}

fn main() -> u8 {
  options = cli.read<Options>("nextcolor") catch e { return cli.report(e) }
  with Messages = messages.Outbox.new() {
    tasks.cancel_when(() => run(options), () => messages.keep_printing())
  }
}
