// What a save leaves if the disk fails, the power is cut or the last press comes.
import exec { Script }
import sim
import server/scenarios { HostProcess, read_file, set_disk_fault, wait, write_file }
import ../main { with_designs }
import ./support/commands { run_on, start_on }
import ./support/designs { blue, both, green, in_green, red, rose_plays, whole }
import ./support/folder { Pair, pair_for, pair_named, saved }
import ./support/reports { skipped, touched }

with scenarios

const last_save_call = 70

// Leaves files that the next run on rose has to replace, and returns the design's.
fn save_old_rose() -> Pair {
  rose_plays([:stdout(in_green)])
  expect run_on("rose", :dst).exit_code == 0
  write_file("rose", "revised")
  expect start_on("rose", :dst, presses: [11s, 12s]).wait_for_exit(1m) == 130
  pair_named("rose")
}

// Whether a machine file is there, old or new, with its own sheet or with none.
fn Pair.is_from(self, earlier: Pair, later: Pair) -> Bool {
  [earlier, later].any(pair => self == pair or self == Pair { ..pair, sheet: none })
}

// After the last press, the report is true, and there's no draft and no half of a pair.
fn expect_both_or_neither(report: Str, earlier: Pair) {
  if report.contains("saved rose.dst") {
    expect pair_named("rose") == pair_for("rose", 3) and saved() == "rose.colors rose.dst"
  } else {
    expect report.contains("  discarded\n") and pair_named("rose") == earlier
    expect saved() == "SAMPLE-rose.colors SAMPLE-rose.dst rose.colors rose.dst"
  }
}

// Starts on rose, and hangs the disk at this call on a file, counted from just before its save.
fn stall_save_at(call: Int) -> HostProcess {
  process = start_on("rose", :dst)
  wait(29s)
  (_, stalled) = sim.pause_at_file_operation(
    call,
    1m,
    () => wait(2s),
    _ => set_disk_fault(:stalled("."), optional: true),
  )

  expect stalled is none or call < last_save_call  // So no call of the save is left out.
  process
}

test "whatever fails, a real name holds a whole design, and the next run finishes the batch" {
  with_designs(() => {
    Exec.register("convert", Script { steps: [:stdout(red), :stdout("{green}{blue}end\n")] })
    run = simulate(() => run_on(both))
    for name in ["rose", "fern"] {
      text = read_file("out/{name}.stitches")
      expect text == whole or (text is none and run.exit_code != 0)
    }

    expect run_on(both).exit_code == 0 and saved() == "fern.stitches rose.stitches"
    expect read_file("out/rose.stitches") == whole and read_file("out/fern.stitches") == whole
  })
}

test "whatever fails while a machine file is replaced, it's whole and has no other's sheet" {
  set_time_limit(120s)
  with_designs(() => {
    (earlier, later) = (save_old_rose(), pair_for("rose", 3))
    run = simulate(() => run_on("rose", :dst))
    found = pair_named("rose")
    is_reported = run.stdout.contains("saved rose.dst")
    expect found.is_from(earlier, later) and (found == later or not is_reported)

    rerun = run_on("rose", :dst)
    expect rerun.exit_code == 0 and pair_named("rose") == later and not saved().contains("draft")
    if is_reported and not run.stdout.contains(touched) { expect rerun == skipped }
  })
}

test "whatever fails while a machine sample is replaced, it's whole and has no other's sheet" {
  set_time_limit(120s)
  with_designs(() => {
    design = save_old_rose()
    earlier = pair_named("SAMPLE-rose")
    process = start_on("rose", :dst, presses: [1s, 2s])
    _ = simulate(() => process.wait_for_exit(3h))
    expect pair_named("SAMPLE-rose").is_from(earlier, pair_for("SAMPLE-rose", 1))
    expect pair_named("rose") == design
  })
}

test "wherever in a slow save the last press comes, the report matches the folder" {
  at = each(0..8)
  with_designs(() => {
    process = start_on(both)
    wait(29s)
    set_disk_fault(:slow(1s))
    wait(1250ms + 500ms * at)  // The save begins at 30 s.
    process.signal(:term)
    expect process.wait_for_exit(10s) == 143
    is_reported = process.stdout().contains("saved rose.stitches")
    expect saved() == if is_reported { "rose.stitches" } else { "" }
  })
}

test "at whichever call of a save the last press comes, it leaves both new files or neither" {
  call = each(1..=last_save_call)
  with_designs(() => {
    earlier = save_old_rose()
    process = stall_save_at(call)
    process.signal(:term)
    wait(100ms)
    set_disk_fault(:ok)
    expect process.wait_for_exit(1s) is not none
    expect_both_or_neither(process.stdout(), earlier)
  })
}

test "on a disk that takes over five seconds to save a pair, the last press still leaves no half" {
  at = each(0..15)
  with_designs(() => {
    earlier = save_old_rose()
    process = start_on("rose", :dst)
    wait(29s)
    set_disk_fault(:slow(2s))
    wait(1500ms + 1s * at)  // The save begins at 30 s.
    process.signal(:term)
    expect process.wait_for_exit(15s) is not none
    set_disk_fault(:ok)
    expect_both_or_neither(process.stdout(), earlier)
  })
}

test "at whichever call of a save the disk hangs for good, the last press works" {
  call = each(1..=last_save_call)
  with_designs(() => {
    earlier = save_old_rose()
    process = stall_save_at(call)
    process.signal(:term)
    expect process.wait_for_exit(6s) is not none
    set_disk_fault(:ok)
    expect pair_named("rose").is_from(earlier, pair_for("rose", 3))
    expect run_on("rose", :dst).exit_code == 0 and pair_named("rose") == pair_for("rose", 3)
  })
}

test "if the disk fails after the last press, a half-saved pair isn't called discarded" {
  call = each(1..=last_save_call)
  with_designs(() => {
    earlier = save_old_rose()
    process = stall_save_at(call)
    process.signal(:term)
    wait(100ms)
    set_disk_fault(:error_after(0), optional: true)
    expect process.wait_for_exit(1s) is not none
    set_disk_fault(:ok)
    expect pair_named("rose") == earlier or not process.stdout().contains("  discarded\n")
  })
}
