// Which signals are presses, how they're answered, and what they leave behind.
import io
import sim
import unix
import server/scenarios {
  HostProcess, becomes_true, main_host, read_file, set_disk_fault, wait, write_file,
}
import ../main { with_cat, with_designs }
import ./support/commands { press_at, run_on, start_on }
import ./support/designs { both, conversions, in_red, one_color, two_colors, whole }
import ./support/folder { is_receipt, output_names, pair_for, pair_named, sample, saved }
import ./support/reports { converted, skipped }

with scenarios

const answers_in_a_design: List<Text> = [
  "  Finishing this design, then stopping. Press again to stop at the next color.\n",
  "  Finishing this color, to keep a sample. Press again to stop now.\n",
  "  Stopping now, and discarding the partial file.\n",
]

const answers_before_a_design: List<Text> = [
  "  No design will start. Finishing the check of what's done. Press twice more to stop now.\n",
  "  No design will start. Finishing the check of what's done. Press again to stop now.\n",
  "  Stopping now.\n",
]

const stopped_early = "Stopped before the first design.\n"

// The milliseconds between two signals. A key that's held down repeats within this range.
type Gap = Int where 1 <= it <= 80

// Each signal comes with the number of the answer that it should get.
table Pressing | signals: List<(unix.SignalKind, Int)> {
  once         | [(:int, 0)]
  twice        | [(:int, 0), (:int, 1)]
  three_times  | [(:int, 0), (:int, 1), (:int, 2)]
  terminated   | [(:term, 2)]
  hung_up      | [(:int, 0), (:hup, 2)]
}

// Presses once for each of these answers, and expects it at once.
fn press_for(process: HostProcess, answers: [Text]) {
  for answer in answers {
    press_at(process, [0s])
    expect becomes_true(100ms, () => process.stdout().contains(answer))
  }
}

// The seconds at which one, two or three presses come, in any colors of the batch.
fn each_schedule() -> List<Int> {
  first = each(0..6) * 10 + 1
  gaps: List<Int> = each([], [1], [11], [21], [1, 1], [1, 11], [11, 1], [11, 11], [21, 1])
  var presses: List<Int> = [first]
  for gap in gaps { presses.push(presses[presses.size - 1] + gap) }
  presses
}

// What SPEC.md says is left after presses at these seconds. rose takes the first 30, and fern the
// next 30. Each has a color change after 10 and 20, and no press comes at one of those moments.
fn left_after(presses: [Int]) -> Map<Text, Text> {
  var files = Map<Text, Text>()
  name = if presses[0] < 30 { "rose" } else { "fern" }
  if name == "fern" { files["rose.stitches"] = whole }

  start = presses[0] / 30 * 30
  next_change = if presses.get(1) is some(second) { second.round_up(10) - start } else { 30 }
  stop = start + min(next_change, 30)
  if presses.get(2) is some(third) and third < stop { return files }

  match stop - start {
    10 => files["SAMPLE-{name}.sample"] = one_color
    20 => files["SAMPLE-{name}.sample"] = two_colors
    else => files["{name}.stitches"] = whole
  }

  files
}

test "one press finishes the design, and a later run does the rest" {
  with_designs(() => {
    process = start_on(both, presses: [5s])
    expect becomes_true(100ms, () => process.stdout().contains("Finishing this design"))
    expect process.wait_for_exit(1m) == 130
    expect saved() == "rose.stitches" and read_file("out/rose.stitches") == whole
    expect conversions() == 1

    expect run_on(both).exit_code == 0 and conversions() == 2
    expect saved() == "fern.stitches rose.stitches"
  })
}

test "two presses in the last color finish the design" {
  with_designs(() => {
    expect start_on(both, presses: [21s, 22s]).wait_for_exit(1m) == 130
    expect saved() == "rose.stitches" and read_file("out/rose.stitches") == whole
  })
}

test "the last press kills a stubborn converter at once, and leaves no file" {
  with_designs(() => {
    process = start_on(both, presses: [11s, 12s, 13s])
    expect process.wait_for_exit(200ms) == 130 and saved() == "" and Exec.signals.has(:kill)
    expect process.stdout().ends_with("""
        Stopping now, and discarding the partial file.
        discarded
      Done: 0 of 2. Run the same command again for the rest.

      """)
  })
}

test "any other request to stop counts as the last press" {
  signal = each(unix.SignalKind.term, :hup, :quit)
  with_designs(() => {
    process = start_on(both)
    wait(45s)
    process.signal(signal)
    expect process.wait_for_exit(200ms) == Int(signal.exit_code()) and saved() == "rose.stitches"
  })
}

test "one, two or three presses, in any colors of the batch, leave exactly what they should" {
  presses = each_schedule()
  with_designs(() => {
    expect start_on(both, presses: presses.map(second => 1s * second)).wait_for_exit(1m) == 130
    names = output_names().filter(name => not is_receipt(name))
    expect Map.of(names, name => (name, read_file("out/{name}") else "")) == left_after(presses)
    expect conversions() == if presses[0] < 30 { 1 } else { 2 }
  })
}

test "with --dst, presses in any colors of the batch leave the same designs and samples" {
  presses = each_schedule()
  with_designs(() => {
    expect start_on(both, :dst, presses: presses.map(second => 1s * second)).wait_for_exit(1m)
      == 130
    var names = List<Text>()
    for name, text in left_after(presses) {
      stem = name.cut('.').0
      expect pair_named(stem) == pair_for(stem, text.count("\ncolor ") + 1)
      names.extend(["{stem}.colors", "{stem}.dst"])
    }

    expect saved() == names.sorted().join(" ")
  })
}

test "whatever fails around the presses, a file is the whole design or a true sample" {
  set_time_limit(120s)
  times: List<Duration> = each([1s], [1s, 2s], [1s, 2s, 10s])
  with_designs(() => {
    _ = simulate(() => start_on(both, presses: times).wait_for_exit(3h))
    expect read_file("out/rose.stitches") is none or read_file("out/rose.stitches") == whole
    expect sample() is none or sample() == one_color or sample() == two_colors
    expect run_on(both).exit_code == 0 and read_file("out/rose.stitches") == whole
  })
}

test "an interrupt is a press just if it's over 50 ms after the last, and other signals always are" (
  gaps: List<Gap>,
) {
  last_signal = each(unix.SignalKind.term, :hup, :quit)
  with_designs(() => {
    process = start_on(both, presses: [1s])
    var presses = 1, since_press = 0
    for gap in gaps {
      wait(1ms * gap)
      expect not process.stdout().contains(answers_in_a_design[presses])
      process.signal(:int)
      since_press += gap
      if since_press > 50 { (presses, since_press) = (presses + 1, 0) }
      if presses == 3 { break }
    }

    if presses < 3 {
      wait(1ms)
      process.signal(last_signal)
    }

    expect process.wait_for_exit(200ms) is not none
    answers = answers_in_a_design[..min(presses, 2)].join("") + answers_in_a_design[2]
    expect process.stdout().starts_with("[1/2] rose\n{answers}  discarded\n")
  })
}

test "two presses keep their sample even if each arrives twice, as under timeout" {
  with_designs(() => {
    expect start_on(both, presses: [1000ms, 1001ms, 1300ms, 1301ms]).wait_for_exit(1m) == 130
    expect sample() == one_color
  })
}

test "presses are answered, and the last one works, while the disk is hung" {
  hangs_at = each(0s, 5s, 25s)
  with_designs(() => {
    main_host().run_function(() => io.make_folders("out"))
    process = start_on(both)
    if hangs_at > 0s { wait(hangs_at) }
    set_disk_fault(:stalled("out"))
    wait(1m)
    press_for(process, if hangs_at > 0s { answers_in_a_design } else { answers_before_a_design })
    expect process.wait_for_exit(6s) == 130
    set_disk_fault(:ok)
    expect read_file("out/rose.stitches") is none
    expect run_on(both).exit_code == 0 and saved() == "fern.stitches rose.stitches"
  })
}

test "presses are answered, and the last one works, while the check of what's done is hung" {
  hung = each("logo", "out/logo.stitches")
  with_cat(() => {
    write_file("logo", in_red)
    expect run_on("logo") == converted("logo.stitches")
    set_disk_fault(:stalled(hung))
    process = start_on("logo")
    wait(1m)
    press_for(process, answers_before_a_design)
    expect process.wait_for_exit(200ms) == 130
    expect process.stdout() == answers_before_a_design.join("") + stopped_early
    set_disk_fault(:ok)
    expect run_on("logo") == skipped
  })
}

test "at whichever call on a file the presses come, what's said is just what happens" {
  last_call = 60
  call = each(1..=last_call)
  pressing = each(Pressing.all)
  with_designs(() => {
    for name in ["first", "last"] { write_file(name, name) }
    expect run_on("first last").exit_code == 0
    (process, _) = sim.pause_at_file_operation(
      call,
      1m,
      () => {
        started = start_on("first rose last")
        wait(1s)
        started
      },
      _ => set_disk_fault(:stalled(".")),
    )

    skipping = "Skipping 2 designs already converted.\n"
    has_begun = process.stdout() != ""
    expect has_begun or call < last_call  // So no call of the check is left out.
    answers = if has_begun { answers_in_a_design } else { answers_before_a_design }
    var expected = if has_begun { "{skipping}[1/1] rose\n" } else { "" }
    for (signal, answer) in pressing.signals {
      process.signal(signal)
      wait(100ms)
      expected += answers[answer]
      expect process.stdout().starts_with(expected)
    }

    set_disk_fault(:ok)
    (last_signal, last_answer) = pressing.signals[pressing.signals.size - 1]
    expect process.wait_for_exit(1m) == Int(last_signal.exit_code())
    if has_begun { return }

    counted = "{skipping}Done: 2 of 3. Run the same command again for the rest.\n"
    expect process.stdout() == expected + if last_answer == 2 { stopped_early } else { counted }
    expect conversions() == 2 and saved() == "first.stitches last.stitches"
  })
}
