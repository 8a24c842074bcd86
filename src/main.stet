// nextcolor --converter PROGRAM --out FOLDER DESIGN...
import cli
import ./batch

// Converts a batch of embroidery designs.
data Options {
  converter: cli.Setting,  // is given a design's path, and prints its stitches
  out: cli.File,           // where to save the stitches
  designs: Designs,
}

type Designs = List<cli.File> where it.size > 0

Options is cli.Cli {
  converter as "-c --converter PROGRAM"
  out as "-o --out FOLDER"
  designs as "DESIGN"
}

fn main() -> u8 {
  options = cli.read<Options>("nextcolor") catch e { return cli.report(e) }
  batch.run(options.converter, options.out.path(), options.designs.map(design => design.path()))
}
