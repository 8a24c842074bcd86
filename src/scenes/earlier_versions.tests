// Pairs from before short names, and from before tags.
import server/scenarios { CommandResult, read_file, remove_file, write_file }
import ../main { with_cat }
import ./support/commands { run_on, start_on }
import ./support/designs { in_green, in_red, whole }
import ./support/earlier { save_as_before, save_without_tags }
import ./support/folder { Pair, pair_for, pair_named }
import ./support/reports { blocked, converted, skipped }

with scenarios

test "saving rose.dst removes its sample, and leaves the files that have the full name" {
  earlier = ["SAMPLE-rose.pes.colors", "SAMPLE-rose.pes.dst", "rose.pes.colors", "rose.pes.dst"]
  with_cat(() => {
    write_file("rose.pes", in_red)
    write_file("fern.v2.jef", in_green)
    for name in earlier { write_file("out/{name}", "old") }
    write_file("old/rose.pes", whole)
    expect start_on("old/rose.pes", :dst, presses: [1s, 2s]).wait_for_exit(1m) == 130
    expect pair_named("SAMPLE-rose") == pair_for("SAMPLE-rose", 1)
    stdout = """
      [1/2] rose.pes
        saved rose.dst
      [2/2] fern.v2.jef
        saved fern.v2.dst
      Done: 2 of 2.

      """
    expect run_on("rose.pes fern.v2.jef", :dst) == CommandResult { stdout }
    expect run_on("rose.pes") == converted("rose.pes.stitches")
    expect run_on("rose.pes fern.v2.jef", :dst)
      == CommandResult { stdout: "Skipping 2 designs already converted.\nDone: 2 of 2.\n" }
    expect pair_named("SAMPLE-rose") == Pair { machine: none, sheet: none }
    expect earlier.all(name => read_file("out/{name}") == "old")
  })
}

test "a pair from before short names doesn't make its design done, even if it was renamed by hand" {
  stem = each("rose.pes", "rose")
  with_cat(() => {
    save_as_before("rose.pes", stem)
    if stem == "rose" {
      expect run_on("rose.pes", :dst) == blocked("rose.pes", "rose.dst")
      for ending in ["dst", "colors"] { remove_file("out/rose.{ending}") }
    }

    expect run_on("rose.pes", :dst) == converted("rose.dst", from: "rose.pes")
    expect pair_named("rose") == pair_for("rose", 3) and run_on("rose.pes", :dst) == skipped
  })
}

test "a design whose name is kept whole is still done by its pair from before short names" {
  design = each("logo", ".draft")
  with_cat(() => {
    save_as_before(design, design)
    expect run_on(design, :dst) == skipped
  })
}

test "a pair from before tags is still done, and is ours under the name that it was saved with" {
  long = "a rose by any other name"
  (stem, design, is_ours) = each(
    ("rose", "rose.pes", true),
    ("rose", "rose.jef", true),
    (long, "{long}.pes", true),
    // The rest meet a copy that I made under their own name.
    ("rose", "fern.pes", false),
    (long, "{long} 2.pes", false),
  )

  short = design.cut('.').0
  with_cat(() => {
    for name in [stem, short] {
      save_without_tags(pair_for(stem.first_bytes(16), 3), name, "dst/short/{stem}.pes")
    }

    write_file("{stem}.pes", whole)
    expect run_on("'{stem}.pes'", :dst) == skipped

    write_file(design, in_green)
    saved_again = converted("{short}.dst", from: design)
    expect run_on("'{design}'", :dst)
      == if is_ours { saved_again } else { blocked(design, "{short}.dst") }
  })
}

test "a pair from before tags is mine once I've edited either file" {
  edited = each("out/rose.dst", "out/rose.colors")
  with_cat(() => {
    save_as_before("rose", "rose")
    write_file(edited, "mine")
    expect run_on("rose", :dst) == blocked("rose", "rose.dst") and read_file(edited) == "mine"
  })
}
