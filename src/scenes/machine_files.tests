// What --dst saves, and under which names.
import codec
import server/scenarios { CommandResult, read_file, read_file_bytes, remove_file, write_file }
import ../main { with_cat, with_designs }
import ./support/commands { run_on, start_on }
import ./support/designs { in_green, in_red }
import ./support/folder { pair_for, pair_named, saved }
import ./support/reports { blocked, converted, skipped }

with scenarios

test "a design gets a machine file and a sheet, and shares their folder with its text" {
  rose =
    "color deep red\njump 10 -5\nstitch 10 -5\nstitch 131 -5\ncolor gold\nstitch -119 40\nend\n"
  with_cat(() => {
    write_file("rose", rose)
    expect run_on("rose", :dst) == converted("rose.dst") and saved() == "rose.colors rose.dst"
    expect run_on("rose") == converted("rose.stitches")
    expect run_on("rose", :dst) == skipped

    file = read_file_bytes("out/rose.dst") else panic("it was saved")
    expect file[..512].utf8_lossy()
      == "LA:rose            \rST:      8\rCO:  1\r+X:  131\r-X:  119\r+Y:   40\r-Y:    5\r"
        + "AX:-  119\rAY:+   40\rMX:+    0\rMY:+    0\rPD:******\r\u{1a}{" ".repeat(387)}"
    expect codec.hex(file[512..]) == "9580830000030505070000c311628b11628b10620b0000f3"
    sheet = "1. deep red: 2 stitches\n2. gold: 1 stitch\nSize: 25.0 x 4.5 mm\n"
    expect read_file("out/rose.colors") == sheet and read_file("out/rose.stitches") == rose

    edited = "{sheet}3. blue: 9 stitches\n"
    write_file("out/rose.colors", edited)
    expect run_on("rose", :dst) == blocked("rose", "rose.colors")
      and read_file("out/rose.colors") == edited
    expect run_on("rose") == skipped
  })
}

test "a design that's too large for a machine file fails at that line, and the batch goes on" {
  with_cat(() => {
    write_file("wide", "color red\nstitch 1 1\nstitch -100000 0\nend\n")
    write_file("far", "color red\njump 0 -9223372036854775808\nend\n")
    write_file("edge", "color red\njump -99999 99999\nstitch 99999 -99999\nend\n")
    stdout = """
      [1/3] wide
        failed: line 3 of the stitches: too large for a machine file
        discarded
      [2/3] far
        failed: line 2 of the stitches: too large for a machine file
        discarded
      [3/3] edge
        saved edge.dst
      Done: 1 of 3. Run the same command again for the rest.

      """
    expect run_on("wide far edge", :dst) == CommandResult { exit_code: 1, stdout }
    expect saved() == "edge.colors edge.dst"
  })
}

test "neither form counts, removes or undoes the other's results, whatever the designs' names" {
  other = each("logo", "logo.dst", "logo.colors")
  with_cat(() => {
    samples = ["SAMPLE-logo.dst", "SAMPLE-logo.colors", "SAMPLE-logo.sample"]
    for name in samples { write_file("out/{name}", "kept") }
    for name in ["logo", other] { write_file(name, in_red) }
    expect run_on(other).exit_code == 0 and read_file("out/SAMPLE-logo.dst") == "kept"
    expect read_file("out/SAMPLE-logo.colors") == "kept"

    for name in samples[..2] { remove_file("out/{name}") }
    write_file("out/SAMPLE-logo.sample", "kept")
    expect run_on("logo", :dst) == converted("logo.dst")
      and read_file("out/SAMPLE-logo.sample") == "kept"
    expect run_on(other) == skipped

    write_file("new/{other}", in_green)
    expect run_on("new/{other}").stdout.contains("saved") and run_on("logo", :dst) == skipped
  })
}

test "a sample and then the whole design get files and labels by the short name" {
  (design, short) = each(
    ("rose.pes", "rose"),
    ("fern.v2.jef", "fern.v2"),
    ("logo", "logo"),
    (".draft", ".draft"),
    ("ivy.", "ivy"),
    ("Oak Leaf.PES", "Oak Leaf"),
    ("...", ".."),
  )

  with_designs(() => {
    write_file("job.2027/{design}", "")
    quoted = "'job.2027/{design}'"
    process = start_on(quoted, :dst, presses: [1s, 2s])
    expect process.wait_for_exit(1m) == 130
    expect process.stdout().contains("\n  kept 1 color as SAMPLE-{short}.dst\n")
    expect pair_named("SAMPLE-{short}") == pair_for("SAMPLE-{short}", 1)

    expect run_on(quoted, :dst) == converted("{short}.dst", from: design)
    expect saved() == "{short}.colors {short}.dst" and pair_named(short) == pair_for(short, 3)
    expect run_on(quoted, :dst) == skipped
  })
}

test "without --dst, a design and its sample keep the full name" {
  with_designs(() => {
    write_file("rose.pes", "")
    expect start_on("rose.pes", presses: [1s, 2s]).wait_for_exit(1m) == 130
    expect saved() == "SAMPLE-rose.pes.sample"
    expect run_on("rose.pes").exit_code == 0 and saved() == "rose.pes.stitches"
  })
}
