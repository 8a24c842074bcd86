// These tests run the real main on a simulated machine, with a scripted converter.
import codec
import exec { Script, ScriptStep }
import file_details
import io
import net
import sha256
import system { FileTime }
import tasks
import server/scenarios {
  CommandResult, HostProcess, main_host, power_loss, read_file, read_file_bytes, remove_file, wait,
  write_file,
}
import ./scenes/support/commands { run_on, start_on }
import ./scenes/support/designs { conversions, in_green, in_red, steady_steps, whole }
import ./scenes/support/folder { Pair, is_tag, output_names, pair_for, pair_named, saved }
import ./scenes/support/reports { blocked, converted, in_the_way, skipped }

with scenarios

// The simulated machine says at once that a child has closed its input, which we'd take for the
// converter's exit. Its converters leave no helpers, so here that wait needn't end.
type OpenInputs {}

OpenInputs is Net {
  fn wait_for_close(self, _conn: net.Conn) -> Net.wait_for_close {
    _ = tasks.sleep(forever)
    :canceled
  }

  forward listen,
    listen_as,
    accept,
    connect,
    connect_public,
    read,
    read_some,
    peek,
    write,
    write_pieces,
    write_counted,
    write_some,
    wait_for_any,
    bytes_written,
    unacked_bytes,
    peer_key,
    cancel_on_close,
    cancel_holder,
    shutdown,
    close,
    reset_on_close,
    is_open,
    keep_open,
    attach_to_task
}

fn simulated_main() -> u8 {
  with Net = OpenInputs {} { main() }
}

// Unless a test says otherwise, each design takes 30 s, and its colors change at 10 s and 20 s.
pub fn with_designs(scene: fn()) {
  scenarios.run(
    simulated_main,
    autostart: false,
    files: [("rose", ""), ("fern", "")],
    other_programs: _ => main(),
    () => {
      Exec.register("convert", Script { steps: steady_steps(), ignores_signals: true })
      scene()
    },
  )
}

// Reads its design 10 s after it starts, and prints it unchanged 10 s later.
fn slow_cat() -> u8 {
  [design] = Env.args() else return 2
  _ = tasks.sleep(10s)
  contents = io.read("{design}") catch _ { return 1 }
  _ = tasks.sleep(10s)
  io.write_stdout(contents) catch _ { return 1 }
  0
}

// For scenes whose converter has to really read its design. There are no designs at first.
pub fn with_cat(scene: fn()) {
  scenarios.run(
    simulated_main,
    autostart: false,
    other_programs: name => if name == "convert" { slow_cat() } else { main() },
    scene: scene,
  )
}

test "saving rose.dst removes its sample, and leaves the files that have the full name" {
  earlier = ["SAMPLE-rose.pes.colors", "SAMPLE-rose.pes.dst", "rose.pes.colors", "rose.pes.dst"]
  with_cat(() => {
    write_file("rose.pes", in_red)
    write_file("fern.v2.jef", in_green)
    for name in earlier { write_file("out/{name}", "old") }
    write_file("old/rose.pes", whole)
    expect start_on("old/rose.pes", :dst, presses: [1s, 2s]).wait_for_exit(1m) == 130
    expect pair_named("SAMPLE-rose") == pair_for("SAMPLE-rose", 1)
    stdout = """
      [1/2] rose.pes
        saved rose.dst
      [2/2] fern.v2.jef
        saved fern.v2.dst
      Done: 2 of 2.

      """
    expect run_on("rose.pes fern.v2.jef", :dst) == CommandResult { stdout }
    expect run_on("rose.pes") == converted("rose.pes.stitches")
    expect run_on("rose.pes fern.v2.jef", :dst)
      == CommandResult { stdout: "Skipping 2 designs already converted.\nDone: 2 of 2.\n" }
    expect pair_named("SAMPLE-rose") == Pair { machine: none, sheet: none }
    expect earlier.all(name => read_file("out/{name}") == "old")
  })
}

// Writes a design, with the pair and the receipt that it got before short names. The pair is named
// `stem`, as if by hand.
fn save_as_before(design: Str, stem: Str) {
  write_file(design, whole)
  save_without_tags(pair_for(design, 3), stem, "dst/{design}")
}

// Writes a pair, and its receipt for a design that holds `whole`.
fn save_without_tags(pair: Pair, stem: Str, subject: Str) {
  Pair { machine: some(machine), sheet: some(sheet) } = pair else panic("it's whole")
  write_file("out/{stem}.dst", machine)
  write_file("out/{stem}.colors", sheet)

  of_pair = sha256.sha256(concat([sha256.sha256(machine), sha256.sha256(sheet)]))
  digests = [sha256.sha256(subject), of_pair, sha256.sha256(whole)]
  write_file(
    "out/.nextcolor-receipt-{digests.map(digest => codec.hex(digest[..16])).join("-")}",
    "",
  )
}

test "a pair from before short names doesn't make its design done, even if it was renamed by hand" {
  stem = each("rose.pes", "rose")
  with_cat(() => {
    save_as_before("rose.pes", stem)
    if stem == "rose" {
      expect run_on("rose.pes", :dst) == blocked("rose.pes", "rose.dst")
      for ending in ["dst", "colors"] { remove_file("out/rose.{ending}") }
    }

    expect run_on("rose.pes", :dst) == converted("rose.dst", from: "rose.pes")
    expect pair_named("rose") == pair_for("rose", 3) and run_on("rose.pes", :dst) == skipped
  })
}

test "a design whose name is kept whole is still done by its pair from before short names" {
  design = each("logo", ".draft")
  with_cat(() => {
    save_as_before(design, design)
    expect run_on(design, :dst) == skipped
  })
}

test "a file of mine fails its design and is left alone, and the batch goes on" {
  mine = ["g/rose.dst", "g/rose.colors", "g/SAMPLE-fern.dst", "g/ivy.colors"]
  with_cat(() => {
    for name in ["rose", "fern", "ivy", "oak"] { write_file("g/{name}.pes", in_red) }
    write_file("g/oak.jef", in_green)
    for path in mine { write_file(path, "mine\n") }
    stdout = "[1/4] rose.pes\n{in_the_way("rose.dst")}"
      + "[2/4] fern.pes\n{in_the_way("SAMPLE-fern.dst")}"
      + "[3/4] ivy.pes\n{in_the_way("ivy.colors")}"
      + "[4/4] oak.pes\n  saved oak.dst\nDone: 1 of 4. Run the same command again for the rest.\n"
    expect run_on("g/rose.pes g/fern.pes g/ivy.pes g/oak.pes", :dst, out: "g")
      == CommandResult { exit_code: 1, stdout }
    expect mine.all(path => read_file(path) == "mine\n")
    expect read_file_bytes("g/fern.dst") is none and read_file_bytes("g/ivy.dst") is none

    for name in ["rose.dst", "rose.colors", "oak.colors"] { remove_file("g/{name}") }
    expect run_on("g/rose.pes g/oak.jef", :dst, out: "g").stdout
      == "[1/2] rose.pes\n  saved rose.dst\n[2/2] oak.jef\n  saved oak.dst\nDone: 2 of 2.\n"
  })
}

// The names that converting rose may change, in the order in which they're reported.
table Spot       | file: Str {
  machine        | "rose.dst"
  sheet          | "rose.colors"
  sample_machine | "SAMPLE-rose.dst"
  sample_sheet   | "SAMPLE-rose.colors"
}

// `edited` is whatever was there, with one more byte. `renamed` was saved under another name.
type Possession = bought | empty | edited | renamed | link | dead_link | folder | unreadable

fn put_mine(spot: Spot, possession: Possession) {
  main_host().run_function(() => {
    path: Path = "out/{spot.file}"
    other = "fern.{spot.file.cut('.').1 else ""}"
    had = io.read(path) catch _ { [] }
    io.remove(path)
    match possession {
      :bought | :unreadable => io.save(path, "mine")
      :empty => io.save(path, "")
      :edited => io.save(path, concat([had, "!"]))
      :renamed => io.copy_file("out/{other}", path)
      :link => file_details.make_symlink(system.any_path(other), path)
      :dead_link => file_details.make_symlink("nowhere", path)
      :folder => io.make_folders(path)
    }

    if possession is :unreadable { file_details.chmod(path, 0) }
  })
}

// Any change to a file shows here.
fn stamp_of(spot: Spot) -> (Int, FileTime)? {
  main_host().run_function(() => {
    file_details.metadata("out/{spot.file}", follow: false)
      .map(found => (found.inode, found.changed))
  })
}

table Finish | report: Str {
  plain      | "  saved rose.dst\nDone"
  with_note  | "  saved rose.dst\n  note"
  as_sample  | " as SAMPLE-rose.dst\nDone"
}

// Starts on a design that isn't done, and whose first color has this many stitches.
fn start_rose(design: Str, stitches: Int, finish: Finish) -> HostProcess {
  write_file(design, "version {conversions()}")
  steps: List<ScriptStep> = [
    :stdout("color red\n{"stitch 1 1\n".repeat(stitches)}"),
    :sleep(10s),
    :stdout(in_green),
  ]
  Exec.register("convert", Script { steps, ignores_signals: true })
  process = start_on(design, :dst, presses: if finish is :as_sample { [1s, 2s] } else { [] })
  wait(1s)
  if finish is :with_note { remove_file(design) }
  process
}

type Deed = put(Spot, Possession) | delete(Spot) | convert(is_jef: Bool, is_longer: Bool, Finish)

type Deeds = List<Deed> where it.size <= 12

test "after any history, the first file of mine is in the way, and nothing else is" (deeds: Deeds) {
  with_designs(() => {
    expect run_on("fern", :dst).exit_code == 0
    var mine = Set<Spot>()
    for deed in deeds + [Deed.convert(false, false, :plain)] {
      match deed {
        :put(spot, possession) => {
          put_mine(spot, possession)
          mine.add(spot)
        }
        :delete(spot) => {
          main_host().run_function(() => io.remove("out/{spot.file}"))
          mine.swap_remove(spot)
        }
        :convert(is_jef, is_longer, finish) => {
          design = if is_jef { "rose.jef" } else { "rose.pes" }
          (stamps, started) = (Spot.all.map(spot => stamp_of(spot)), conversions())
          process = start_rose(design, 1 + Int(is_longer), finish)
          exit_code = process.wait_for_exit(1m)
          if Spot.all.first_where(spot => mine.has(spot)) is some(first) {
            expect process.stdout() == blocked(design, first.file).stdout
            expect exit_code == 1 and conversions() == started
            expect Spot.all.map(spot => stamp_of(spot)) == stamps
          } else {
            expect process.stdout().contains(finish.report)
          }
        }
      }
    }
  })
}

type Earlier = nothing | pair_and_sample | pair_from_before

test "whatever is killed, unplugged or fails, nothing that a run leaves is in the next one's way" {
  set_time_limit(300s)
  earlier = each(Earlier.all)
  finish = each(Finish.all)
  with_designs(() => {
    match earlier {
      :nothing => {}
      :pair_and_sample => for how in [Finish.with_note, :as_sample] {
        expect start_rose("rose", 1, how).wait_for_exit(1m) is not none
      }
      :pair_from_before => save_as_before("rose", "rose")
    }

    _ = simulate(() => start_rose("rose", 2, finish).wait_for_exit(3h))
    power_loss()
    expect start_rose("rose", 3, :plain).wait_for_exit(1m) == 0
    expect saved() == "rose.colors rose.dst"
  })
}

test "a pair from before tags is still done, and is ours under the name that it was saved with" {
  long = "a rose by any other name"
  (stem, design, is_ours) = each(
    ("rose", "rose.pes", true),
    ("rose", "rose.jef", true),
    (long, "{long}.pes", true),
    // The rest meet a copy that I made under their own name.
    ("rose", "fern.pes", false),
    (long, "{long} 2.pes", false),
  )

  short = design.cut('.').0
  with_cat(() => {
    for name in [stem, short] {
      save_without_tags(pair_for(stem.first_bytes(16), 3), name, "dst/short/{stem}.pes")
    }

    write_file("{stem}.pes", whole)
    expect run_on("'{stem}.pes'", :dst) == skipped

    write_file(design, in_green)
    saved_again = converted("{short}.dst", from: design)
    expect run_on("'{design}'", :dst)
      == if is_ours { saved_again } else { blocked(design, "{short}.dst") }
  })
}

test "a pair from before tags is mine once I've edited either file" {
  edited = each("out/rose.dst", "out/rose.colors")
  with_cat(() => {
    save_as_before("rose", "rose")
    write_file(edited, "mine")
    expect run_on("rose", :dst) == blocked("rose", "rose.dst") and read_file(edited) == "mine"
  })
}

test "Rose.dst counts as rose.dst just on a disk that ignores case" {
  ignores_case = each(false, true)
  with_cat(() => {
    main_host().edit_disk(disk => { disk.ignores_case = ignores_case })
    write_file("Logo.pes", in_red)
    write_file("logo", in_green)
    expect run_on("Logo.pes", :dst).exit_code == 0
    if ignores_case {
      expect run_on("logo", :dst) == converted("logo.dst")
        and run_on("Logo.pes", :dst).exit_code == 0
    } else {
      main_host().run_function(() => io.copy_file("out/Logo.dst", "out/logo.dst"))
      expect run_on("logo", :dst) == blocked("logo", "logo.dst")
    }
  })
}

test "a design that's done stays done beside a sample of mine, and tags don't pile up" {
  with_designs(() => {
    for stitches, finish in [Finish.as_sample, :as_sample, :with_note, :as_sample, :plain] {
      expect start_rose("rose", stitches + 1, finish).wait_for_exit(1m) is not none
    }

    expect output_names().count(is_tag) == 2
    write_file("out/SAMPLE-rose.dst", "mine")
    expect run_on("rose", :dst) == skipped and read_file("out/SAMPLE-rose.dst") == "mine"
  })
}
