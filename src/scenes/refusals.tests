// The batches that are refused before any work starts.
import file_details
import io
import system
import server/scenarios { main_host, read_file, wait, write_file }
import ../main { with_cat, with_designs }
import ./support/commands { Form, run_on, start_on }
import ./support/designs { both, in_red, whole }
import ./support/reports { blocked, refused, refused_as_result, skipped }

with scenarios

table Mistake | designs: Str     | message: Str {
  missing     | "rose tulip"     | "tulip: no such file or folder"
  folder      | "rose old"       | "old: it's a folder"
  with_slash  | "rose old/"      | "old/: it's a folder"
  pipe        | "rose pipe"      | "pipe: it's a pipe, a socket or a device that can't be used here"
  same_name   | "rose old/Rose"  | "rose and old/Rose would be saved under the same name"
  result      | "out/x.stitches" | "out/x.stitches is a result in the output folder, and not a design"
}

test "a command line with no design is refused" {
  with_designs(() => { expect run_on("").exit_code == 2 and Exec.calls.is_empty() })
}

test "a mistake in the batch is refused before any work starts" {
  mistake = each(Mistake.all)
  with_designs(() => {
    write_file("old/Rose", "")
    write_file("out/x.stitches", "")
    main_host().run_function(() => file_details.make_pipe("pipe", 0o600))
    expect run_on(mistake.designs) == refused(mistake.message)
    expect Exec.calls.is_empty()
  })
}

test "only --dst refuses two designs with the same short name, and it names them in full" {
  other = each("rose.jef", "rose", "rose.", "old/ROSE.exp")
  with_cat(() => {
    for path in ["rose.pes", "rose.pes.bak", other] { write_file(path, in_red) }
    designs = "rose.pes rose.pes.bak {other}"
    expect run_on(designs, :dst)
      == refused("rose.pes and {other} would be saved under the same name")
    expect run_on(designs).exit_code == 0
  })
}

test "only --dst refuses a design that's named like a sample, or is one of its own results" {
  result = "is a result in the output folder, and not a design"
  (design, why) = each(
    ("new/Sample-fern", "is named like a sample"),
    ("SAMPLE-", "is named like a sample"),
    ("out/rose.dst", result),
    ("out/rose.colors", result),
    ("out/SAMPLE-rose.dst", result),
  )

  with_cat(() => {
    for path in ["old/fern.dst", "sample-book/sampler", design] { write_file(path, in_red) }
    expect run_on("old/fern.dst sample-book/sampler {design}", :dst) == refused("{design} {why}")
    expect run_on(design).exit_code == 0 and read_file(design) == in_red
  })
}

test "a name that's too long for the folder refuses the batch, which names the design in full" {
  long = "n".repeat(249)
  (design, form, named) = each(
    (long, Form.text, "out/{long}.stitches"),
    ("{long}.pes", Form.text, "out/{long}.pes.stitches"),
    (long, Form.dst, "out/{long}.colors"),
    ("{long}.pes", Form.dst, "{long}.pes: out/{long}.colors"),
  )

  with_designs(() => {
    write_file(design, "")
    expect run_on("rose {design}", form) == refused("{named}: the path or the operation is invalid")
    expect Exec.calls.is_empty()
  })
}

test "a result's name is refused in the output folder, and is a design's name anywhere else" {
  name = each("x.stitches", "SAMPLE-x.sample", ".nextcolor-draft-x", ".nextcolor-receipt-x")
  with_designs(() => {
    write_file("out/{name}", "mine")
    run = run_on("out/{name}")
    expect run.exit_code == 2 and run.stdout.contains("is a result in the output folder")
    expect read_file("out/{name}") == "mine"

    write_file(name, "")
    expect run_on(name).exit_code == 0
    expect read_file("out/{name}.stitches") == whole
  })
}

test "a link to a result is refused, and a design below the output folder isn't a result" {
  with_designs(() => {
    write_file("out/old/fern.sample", "")
    expect run_on("out/old/fern.sample").exit_code == 0

    write_file("out/rose.stitches", "mine")
    main_host().run_function(() => file_details.make_symlink("out/rose.stitches", "lily"))
    run = run_on("rose lily")
    expect run.exit_code == 2 and run.stdout.contains("lily is a result in the output folder")
    expect read_file("out/rose.stitches") == "mine"
  })
}

test "a design is refused just if it's a result, however it and the output folder are named" {
  folder = each("out", "out/old", "outer")
  name = each("x", "x.stitches")
  given = each("{folder}/{name}", "outer/../{folder}/{name}", "link", "link.stitches")
  out = each("out", "./out/", "alias")
  with_designs(() => {
    for path in ["out/keep", "outer/keep", "{folder}/{name}"] { write_file(path, "mine") }
    main_host().run_function(() => {
      file_details.make_symlink("out", "alias")
      file_details.make_symlink(system.any_path("{folder}/{name}"), "link")
      file_details.make_symlink("link", "link.stitches")
    })

    is_result = folder == "out" and name == "x.stitches"
    expect run_on(given, :text, out).exit_code == if is_result { 2 } else { 0 }
    expect read_file("{folder}/{name}") == "mine"
  })
}

test "a link in the output folder isn't replaced by its own machine file or sheet" {
  name = each("logo.dst", "logo.colors")
  with_cat(() => {
    for path in ["out/keep", "old/{name}"] { write_file(path, in_red) }
    main_host().run_function(() => {
      file_details.make_symlink(system.any_path("../old/{name}"), system.any_path("out/{name}"))
    })

    expect run_on("out/{name}", :dst) == refused_as_result("out/{name}")
    expect run_on("old/{name}", :dst) == blocked(name, name)
    main_host().run_function(() => io.remove("out/{name}"))
    expect run_on("old/{name}", :dst).exit_code == 0 and run_on("old/{name}", :dst) == skipped
    expect read_file("old/{name}") == in_red
  })
}

test "on a disk that ignores case, a design isn't replaced by its own machine file or sheet" {
  design = each("out/ROSE.DST", "out/rose.Colors")
  ignores_case = each(false, true)
  with_cat(() => {
    main_host().edit_disk(disk => { disk.ignores_case = ignores_case })
    write_file(design, in_red)
    run = run_on(design, :dst)
    expect if ignores_case { run == refused_as_result(design) } else { run.exit_code == 0 }
    expect read_file(design) == in_red
  })
}

test "of two runs at once, the second is refused and the first is unharmed" {
  with_designs(() => {
    first = start_on(both)
    wait(15s)
    expect run_on(both) == refused("another run is using out")
    expect first.wait_for_exit(1m) == 0 and read_file("out/rose.stitches") == whole
  })
}
