// nextcolor [--dst] --converter PROGRAM --out FOLDER DESIGN...
import cli
import exec
import file_details
import io
import sockets
import tasks
import ./batch
import ./converter
import ./disk
import ./forms { Form }
import ./go_between
import ./output
import ./relay
import ./messages { Messages }
import ./presses { Presses }

// These are all its calls on files. `messages.write` can reach only /dev/stderr and /dev/tty.
claim never uses files except [
  exec.start,
  file_details.metadata,
  file_details.open_regular_file,
  io.File.add,
  io.File.close,
  io.File.reader,
  io.File.resize,
  io.File.sync,
  io.Reader.fill,
  io.create_new,
  io.exists,
  io.list_names,
  io.lock,
  io.make_folders,
  io.real_path,
  io.remove,
  io.rename,
  io.stat,
  io.sync,
  messages.write,
]

// Each step has only these callers, so nothing gets around their claims.
claim never uses io.create_new except [
  output.Folder.new_draft,
  output.Folder.add_marker,
  output.Folder.publish_pair,
]

claim never uses io.File.add except [
  output.Draft.add,
  output.Folder.save_sample,
  output.Folder.publish_pair,
]

claim never uses io.File.resize except [output.Folder.save_sample]

claim never uses io.remove except [
  output.Folder.open,
  output.Folder.save_whole,
  output.Folder.tag_and_publish_pair,
  output.Folder.discard_draft,
]

claim never uses io.rename except [output.Draft.publish, output.Folder.publish_pair]
claim never uses output.Draft.publish except [output.Folder.save_whole, output.Folder.save_sample]

claim never uses output.Folder.publish_pair except [output.Folder.tag_and_publish_pair]

claim never uses output.Folder.tag_and_publish_pair except [
  output.Folder.save_whole,
  output.Folder.save_sample,
]

claim never uses output.Folder.add_marker except [output.Folder.add_receipt, output.Folder.add_tag]

claim never uses output.Folder.add_tag except [
  output.Folder.tag_and_publish_pair,
  output.Folder.tag_older_pair,
]

claim never uses output.Folder.add_receipt except [output.Folder.save_whole]
claim never uses output.Folder.save_whole except [relay.convert]
claim never uses output.Folder.save_sample except [relay.convert]
claim never uses output.Draft.add except [converter.Converter.copy_stitches]
claim never uses relay.convert except [relay.convert_and_tidy]
claim never uses converter.Converter.start except [relay.convert]
claim never uses presses.Presses.record except [presses.listen]
claim never uses presses.Presses.begin except [presses.announce_design]

// Any program but this one starts with no input, in a session of its own, which has no terminal.
claim before exec.start(command, options) {
  (options.group is :new_session and options.input is :default)
    or any go_between.command(_) returned own { identical(own, command) }
}

// None gets our input, and no start makes a file, which could be outside the output folder.
claim before exec.start(_, options) {
  options.input is :default | :pipe
    and options.output is :pipe | :inherit
    and options.error is :pipe | :inherit
}

// Calls on files go through `disk.use`, or a hung disk would keep the presses from being heard.
// The go-between is another process, which hears none.
claim before exec.start inside disk.use, go_between.run { true }
claim before file_details.metadata inside disk.use { true }
claim before file_details.open_regular_file inside disk.use { true }
claim before io.File.add inside disk.use { true }
claim before io.File.close inside disk.use { true }
claim before io.File.reader inside disk.use { true }
claim before io.File.resize inside disk.use { true }
claim before io.File.sync inside disk.use { true }
claim before io.Reader.fill inside disk.use { true }
claim before io.create_new inside disk.use { true }
claim before io.exists inside disk.use { true }
claim before io.list_names inside disk.use { true }
claim before io.lock inside disk.use { true }
claim before io.make_folders inside disk.use { true }
claim before io.real_path inside disk.use { true }
claim before io.remove inside disk.use { true }
claim before io.rename inside disk.use { true }
claim before io.stat inside disk.use { true }
claim before io.sync inside disk.use { true }

// How long the last messages may wait for a reader after a request to stop now.
const last_words_wait = 500ms

// Converts a batch of embroidery designs.
data Options {
  converter: cli.Setting,  // is given a design's path, and prints its stitches
  out: cli.File,           // where to save the stitches
  dst: Bool,               // save a Tajima machine file and a color sheet for each design
  designs: Designs,
}

type Designs = List<cli.File> where it.size > 0

Options is cli.Cli {
  converter as "-c --converter PROGRAM"
  out as "-o --out FOLDER"
  designs as "DESIGN"
}

fn run_batch(options: Options) -> u8 {
  designs = options.designs.map(design => design.path())
  form: Form = if options.dst { :dst } else { :text }
  exit_code = batch.run(options.converter, options.out.path(), form, designs)
  messages.wait_until_printed(forever)
  exit_code
}

// The batch asks about the earlier presses when it reaches a place to stop. The last press doesn't
// rely on that: it ends the listener, which cancels whatever the batch is waiting for.
fn run_until_last_press(options: Options, signals: sockets.SignalQueue) -> u8 {
  exit_code = tasks.cancel_when(() => run_batch(options), () => presses.listen(signals))
  messages.wait_until_printed(last_words_wait)

  // A shell stops its script only if the program ended by the signal.
  if Presses.last_signal() is some(signal) { Signals.exit_with_signal(signal) }
  exit_code
}

fn main() -> u8 {
  // The batch is the one that was asked for, and its exit code is the program's.
  claim before batch.run(_, out, form, paths) {
    any cli.read<Options>(_, _, _, _, _) returned options {
      identical(out, options.out.path())
        and (form is :dst) == options.dst
        and identical(paths, options.designs.map(design => design.path()))
    }
  }

  claim cli.read<Options> failed _ or batch.run returned result or go_between.run returned result

  if go_between.job() is some((program, design)) { return go_between.run(program, design) }

  options = cli.read<Options>("nextcolor") catch e { return cli.report(e) }
  with Messages = messages.Outbox.new(), Presses = presses.Tally.new() {
    sockets.receive_signals(presses.signals, signals => {
      tasks.cancel_when(
        () => run_until_last_press(options, signals),
        () => messages.keep_printing(),
      )
    })
  }
}
