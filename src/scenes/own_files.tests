// With --dst, the user's own files are in the way, and the program's never are.
import exec { Script, ScriptStep }
import file_details
import io
import system { FileTime }
import server/scenarios {
  CommandResult, HostProcess, main_host, power_loss, read_file, read_file_bytes, remove_file, wait,
  write_file,
}
import ../main { with_cat, with_designs }
import ./support/commands { run_on, start_on }
import ./support/designs { conversions, in_green, in_red }
import ./support/earlier { save_as_before }
import ./support/folder { is_tag, output_names, saved }
import ./support/reports { blocked, converted, in_the_way, skipped }

with scenarios

// The names that converting rose may change, in the order in which they're reported.
table Spot       | file: Str {
  machine        | "rose.dst"
  sheet          | "rose.colors"
  sample_machine | "SAMPLE-rose.dst"
  sample_sheet   | "SAMPLE-rose.colors"
}

// `edited` is whatever was there, with one more byte. `renamed` was saved under another name.
type Possession = bought | empty | edited | renamed | link | dead_link | folder | unreadable

table Finish | report: Str {
  plain      | "  saved rose.dst\nDone"
  with_note  | "  saved rose.dst\n  note"
  as_sample  | " as SAMPLE-rose.dst\nDone"
}

type Deed = put(Spot, Possession) | delete(Spot) | convert(is_jef: Bool, is_longer: Bool, Finish)

type Deeds = List<Deed> where it.size <= 12

type Earlier = nothing | pair_and_sample | pair_from_before

fn put_mine(spot: Spot, possession: Possession) {
  main_host().run_function(() => {
    path: Path = "out/{spot.file}"
    other = "fern.{spot.file.cut('.').1 else ""}"
    had = io.read(path) catch _ { [] }
    io.remove(path)
    match possession {
      :bought | :unreadable => io.save(path, "mine")
      :empty => io.save(path, "")
      :edited => io.save(path, concat([had, "!"]))
      :renamed => io.copy_file("out/{other}", path)
      :link => file_details.make_symlink(system.any_path(other), path)
      :dead_link => file_details.make_symlink("nowhere", path)
      :folder => io.make_folders(path)
    }

    if possession is :unreadable { file_details.chmod(path, 0) }
  })
}

// Any change to a file shows here.
fn stamp_of(spot: Spot) -> (Int, FileTime)? {
  main_host().run_function(() => {
    file_details.metadata("out/{spot.file}", follow: false)
      .map(found => (found.inode, found.changed))
  })
}

// Starts on a design that isn't done, and whose first color has this many stitches.
fn start_rose(design: Str, stitches: Int, finish: Finish) -> HostProcess {
  write_file(design, "version {conversions()}")
  steps: List<ScriptStep> = [
    :stdout("color red\n{"stitch 1 1\n".repeat(stitches)}"),
    :sleep(10s),
    :stdout(in_green),
  ]
  Exec.register("convert", Script { steps, ignores_signals: true })
  process = start_on(design, :dst, presses: if finish is :as_sample { [1s, 2s] } else { [] })
  wait(1s)
  if finish is :with_note { remove_file(design) }
  process
}

test "a file of mine fails its design and is left alone, and the batch goes on" {
  mine = ["g/rose.dst", "g/rose.colors", "g/SAMPLE-fern.dst", "g/ivy.colors"]
  with_cat(() => {
    for name in ["rose", "fern", "ivy", "oak"] { write_file("g/{name}.pes", in_red) }
    write_file("g/oak.jef", in_green)
    for path in mine { write_file(path, "mine\n") }
    stdout = "[1/4] rose.pes\n{in_the_way("rose.dst")}"
      + "[2/4] fern.pes\n{in_the_way("SAMPLE-fern.dst")}"
      + "[3/4] ivy.pes\n{in_the_way("ivy.colors")}"
      + "[4/4] oak.pes\n  saved oak.dst\nDone: 1 of 4. Run the same command again for the rest.\n"
    expect run_on("g/rose.pes g/fern.pes g/ivy.pes g/oak.pes", :dst, out: "g")
      == CommandResult { exit_code: 1, stdout }
    expect mine.all(path => read_file(path) == "mine\n")
    expect read_file_bytes("g/fern.dst") is none and read_file_bytes("g/ivy.dst") is none

    for name in ["rose.dst", "rose.colors", "oak.colors"] { remove_file("g/{name}") }
    expect run_on("g/rose.pes g/oak.jef", :dst, out: "g").stdout
      == "[1/2] rose.pes\n  saved rose.dst\n[2/2] oak.jef\n  saved oak.dst\nDone: 2 of 2.\n"
  })
}

test "a folder or an empty file of mine is in the way too" {
  with_cat(() => {
    for name in ["oak.pes", "ivy.pes"] { write_file(name, in_red) }
    for name in ["oak.dst/keep", "SAMPLE-oak.dst"] { write_file("out/{name}", "mine\n") }
    write_file("out/SAMPLE-ivy.colors", "")
    stdout = "[1/2] oak.pes\n{in_the_way("oak.dst")}"
      + "[2/2] ivy.pes\n{in_the_way("SAMPLE-ivy.colors")}"
      + "Done: 0 of 2. Run the same command again for the rest.\n"
    expect run_on("oak.pes ivy.pes", :dst) == CommandResult { exit_code: 1, stdout }
  })
}

// A tag that's named in any other way would put all of a user's results in the way.
test "tags keep the names that they have on users' disks" {
  tag = ".nextcolor-tag-1c7f39f66e394f820ef4e5595cf6b0d4"
    + "-XxXxXxxXxXXXXxxxXXXXxXXXXXxxxXxX-5b342d6d8d1e5ec6aedb78c7a1f949ce"
  with_cat(() => {
    write_file("out/{tag}", "")
    for name in ["Rose", "fern"] {
      write_file("{name}.pes", in_red)
      write_file("out/{name}.colors", "1. green: 1 stitch\nSize: 0.0 x 0.0 mm\n")
    }

    stdout = "[1/2] Rose.pes\n  saved Rose.dst\n[2/2] fern.pes\n{in_the_way("fern.colors")}"
      + "Done: 1 of 2. Run the same command again for the rest.\n"
    expect run_on("Rose.pes fern.pes", :dst) == CommandResult { exit_code: 1, stdout }
  })
}

test "after any history, the first file of mine is in the way, and nothing else is" (deeds: Deeds) {
  with_designs(() => {
    expect run_on("fern", :dst).exit_code == 0
    var mine = Set<Spot>()
    for deed in deeds + [Deed.convert(false, false, :plain)] {
      match deed {
        :put(spot, possession) => {
          put_mine(spot, possession)
          mine.add(spot)
        }
        :delete(spot) => {
          main_host().run_function(() => io.remove("out/{spot.file}"))
          mine.swap_remove(spot)
        }
        :convert(is_jef, is_longer, finish) => {
          design = if is_jef { "rose.jef" } else { "rose.pes" }
          (stamps, started) = (Spot.all.map(spot => stamp_of(spot)), conversions())
          process = start_rose(design, 1 + Int(is_longer), finish)
          exit_code = process.wait_for_exit(1m)
          if Spot.all.first_where(spot => mine.has(spot)) is some(first) {
            expect process.stdout() == blocked(design, first.file).stdout
            expect exit_code == 1 and conversions() == started
            expect Spot.all.map(spot => stamp_of(spot)) == stamps
          } else {
            expect process.stdout().contains(finish.report)
          }
        }
      }
    }
  })
}

test "whatever is killed, unplugged or fails, nothing that a run leaves is in the next one's way" {
  set_time_limit(300s)
  earlier = each(Earlier.all)
  finish = each(Finish.all)
  with_designs(() => {
    match earlier {
      :nothing => {}
      :pair_and_sample => for how in [Finish.with_note, :as_sample] {
        expect start_rose("rose", 1, how).wait_for_exit(1m) is not none
      }
      :pair_from_before => save_as_before("rose", "rose")
    }

    _ = simulate(() => start_rose("rose", 2, finish).wait_for_exit(3h))
    power_loss()
    expect start_rose("rose", 3, :plain).wait_for_exit(1m) == 0
    expect saved() == "rose.colors rose.dst"
  })
}

test "Rose.dst counts as rose.dst just on a disk that ignores case" {
  ignores_case = each(false, true)
  with_cat(() => {
    main_host().edit_disk(disk => { disk.ignores_case = ignores_case })
    write_file("Logo.pes", in_red)
    write_file("logo", in_green)
    expect run_on("Logo.pes", :dst).exit_code == 0
    if ignores_case {
      expect run_on("logo", :dst) == converted("logo.dst")
        and run_on("Logo.pes", :dst).exit_code == 0
    } else {
      main_host().run_function(() => io.copy_file("out/Logo.dst", "out/logo.dst"))
      expect run_on("logo", :dst) == blocked("logo", "logo.dst")
    }
  })
}

test "a design that's done stays done beside a sample of mine, and tags don't pile up" {
  with_designs(() => {
    for stitches, finish in [Finish.as_sample, :as_sample, :with_note, :as_sample, :plain] {
      expect start_rose("rose", stitches + 1, finish).wait_for_exit(1m) is not none
    }

    expect output_names().count(is_tag) == 2
    write_file("out/SAMPLE-rose.dst", "mine")
    expect run_on("rose", :dst) == skipped and read_file("out/SAMPLE-rose.dst") == "mine"
  })
}
