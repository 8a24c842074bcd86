// Where two presses cut a design, and what becomes of its sample.
import codec
import exec { ScriptStep }
import sha256
import server/scenarios { becomes_true, read_file, write_file }
import ../main { with_designs }
import ./support/commands { run_on, start_on }
import ./support/designs { blue, both, green, one_color, red, rose_plays, two_colors, whole }
import ./support/folder { output_names, pair_for, pair_named, sample, saved }

with scenarios

test "two presses keep the finished colors as a sample, which the whole design later replaces" {
  with_designs(() => {
    process = start_on(both, presses: [11s, 12s])
    expect becomes_true(100ms, () => process.stdout().contains("Finishing this color"))
    expect process.wait_for_exit(9s) == 130
    expect saved() == "SAMPLE-rose.sample" and sample() == two_colors
    expect process.stdout() == """
      [1/2] rose
        Finishing this design, then stopping. Press again to stop at the next color.
        Finishing this color, to keep a sample. Press again to stop now.
        kept 2 colors as SAMPLE-rose.sample
      Done: 0 of 2. Run the same command again for the rest.

      """

    expect run_on(both).exit_code == 0 and saved() == "fern.stitches rose.stitches"
  })
}

test "the cut is exact wherever the marker is split, even if the converter dies just after it" {
  marker = "color green\n"
  split = each(0..marker.size)
  dies = each(false, true)
  with_designs(() => {
    var steps: List<ScriptStep> = [
      :stdout("{red}{marker[..split]}"),
      :sleep(10s),
      :stdout(marker[split..]),
    ]
    if not dies { steps.push(:sleep(1h)) }
    rose_plays(steps, code: 1)
    expect start_on(both, presses: [1s, 2s]).wait_for_exit(9s) == 130
    expect saved() == "SAMPLE-rose.sample" and sample() == one_color
  })
}

test "the cut is at the first of several changes in one read" {
  with_designs(() => {
    rose_plays([:sleep(10s), :stdout(whole)])
    expect start_on(both, presses: [1s, 2s]).wait_for_exit(1m) == 130 and sample() == one_color
  })
}

test "a converter that fails before the next change leaves only the colors that it had finished" {
  last_words = each("", "stitch 9", "color blu", "oops\n{blue}", "end\n")
  with_designs(() => {
    rose_plays([:stdout("{red}{green}"), :sleep(10s), :stdout(last_words)], code: 1)
    process = start_on(both, presses: [1s, 2s])
    expect process.wait_for_exit(1m) == 130 and process.stdout().contains("  failed: ")
    expect saved() == "SAMPLE-rose.sample" and sample() == one_color
  })
}

test "there's no sample without a finished color" {
  with_designs(() => {
    rose_plays([:stdout(red), :sleep(10s), :stdout("color gre")], code: 1)
    expect start_on(both, presses: [1s, 2s]).wait_for_exit(1m) == 130 and saved() == ""
  })
}

test "a machine sample leaves out an unfinished color, and the whole design later replaces it" {
  last_words = each("", "stitch 100000 0\n")
  with_designs(() => {
    unfinished = "color far\njump -500 -600\nstitch 700 800\n"
    rose_plays([:stdout("{red}{green}{unfinished}"), :sleep(10s), :stdout(last_words)], code: 1)
    process = start_on(both, :dst, presses: [1s, 2s])
    expect process.wait_for_exit(1m) == 130
    expect process.stdout().contains("\n  kept 2 colors as SAMPLE-rose.dst\n")
    expect pair_named("SAMPLE-rose") == pair_for("SAMPLE-rose", 2)
    expect run_on(both, :dst).exit_code == 0
    expect saved() == "fern.colors fern.dst rose.colors rose.dst"
  })
}

test "a new sample replaces the old one, and neither it nor a failure harms the old stitches" {
  with_designs(() => {
    expect run_on(both).exit_code == 0
    write_file("rose", "revised")
    expect start_on(both, presses: [11s, 12s]).wait_for_exit(1m) == 130 and sample() == two_colors
    expect start_on(both, presses: [1s, 2s]).wait_for_exit(1m) == 130 and sample() == one_color
    rose_plays([:stdout(green)], code: 1)
    expect run_on(both).exit_code == 1
    expect sample() == one_color and read_file("out/rose.stitches") == whole
  })
}

test "a design is saved even if its old sample can't be removed" {
  with_designs(() => {
    write_file("out/SAMPLE-rose.sample/in_the_way", "")
    expect run_on(both).exit_code == 0 and read_file("out/rose.stitches") == whole
  })
}

test "designs with the longest names each get a sample, which the whole design later replaces" {
  stem = each("a".repeat(241), "a".repeat(245), "刺".repeat(81))
  with_designs(() => {
    for ending in ["1", "2"] {
      write_file("{stem}{ending}", "")
      process = start_on("{stem}{ending}", presses: [1s, 2s])
      expect process.wait_for_exit(1m) == 130 and process.stdout().contains("kept 1 color")
    }

    expect output_names().map(name => read_file("out/{name}") else "") == [one_color, one_color]
    expect run_on("{stem}1 {stem}2").exit_code == 0
    expect saved() == "{stem}1.stitches {stem}2.stitches"
  })
}

test "a design with one of the longest names gets a machine sample, and then its own files" {
  name = each("a".repeat(241), "a".repeat(248), "刺".repeat(82))
  design = "{name}{each("", ".petals")}"
  with_designs(() => {
    write_file(design, "")
    expect start_on(design, :dst, presses: [1s, 2s]).wait_for_exit(1m) == 130
    stem = saved().cut('.').0
    cut = "{name.first_bytes(208)}-{codec.hex(sha256.sha256(name)[..16])}"
    expect stem == "SAMPLE-{if name.size <= 241 { name } else { cut }}"
    label = if name.is_ascii() { "SAMPLE-aaaaaaaaa" } else { "SAMPLE-_________" }
    expect saved() == "{stem}.colors {stem}.dst" and pair_named(stem) == pair_for(label, 1)
    expect run_on(design, :dst).exit_code == 0 and saved() == "{name}.colors {name}.dst"
  })
}
