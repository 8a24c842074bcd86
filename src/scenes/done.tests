// Which designs a later run skips as done.
import exec { Script }
import file_details
import io
import system
import server/scenarios {
  CommandResult, becomes_true, main_host, power_loss, read_file, remove_file, wait, write_file,
}
import ../main { with_cat, with_designs }
import ./support/commands { run_on, start_on }
import ./support/designs { both, conversions, in_green, in_red, red, rose_plays, set_date, whole }
import ./support/folder { is_receipt, logo_stitches, output_names, pair_for, pair_named }
import ./support/reports { blocked, changed, converted, skipped, touched }

with scenarios

table Customer | design: Str {
  smith        | "smith/logo"
  jones        | "jones/logo"
}

// These have the same size, so that only their bytes tell them apart.
table Look | text: Str {
  left     | "color red\nstitch 1 1\nend\n"
  right    | "color red\nstitch 2 1\nend\n"
}

table Date | from_now: Duration {
  past     | 0s - 24h
  present  | 0s
  future   | 24h
}

type Step =
  | draw(Customer, Look, Date)
  | run(Customer)
  // The design is saved once before the converter reads it, and again afterward.
  | run_while_editing(Customer, Look, Look, Date)
  | run_until_stopped(Customer, by_power_cut: Bool)
  | copy_in_stitches(Look, is_cut_short: Bool)
  | delete_stitches

type History = List<Step> where it.size <= 10

// What README.md says about `logo`, given that its stitches are the same as its design.
type Model {
  // Every design that has been saved with no edit meanwhile.
  ever_saved: Set<Text> = Set(),
  // The last of those, for as long as its stitches are left alone.
  last_saved: Text? = none,
}

fn draw(customer: Customer, look: Look, date: Date) {
  write_file(customer.design, look.text)
  set_date(customer.design, date.from_now)
}

fn Model.check_run(edit self, design: Str) {
  contents = read_file(design) else panic("the design exists")
  may_skip = logo_stitches() == contents and @ever_saved.has(contents)
  run = run_on(design)
  if @last_saved == contents {
    expect run == skipped
  } else {
    expect run == converted("logo.stitches") or (may_skip and run == skipped)
  }

  expect logo_stitches() == contents
  @ever_saved.add(contents)
  @last_saved = contents
}

fn Model.play(edit self, step: Step) {
  match step {
    :draw(customer, look, date) => draw(customer, look, date)
    :run(customer) => @check_run(customer.design)
    :run_while_editing(customer, first, second, date) => {
      before = logo_stitches()
      process = start_on(customer.design)
      wait(5s)
      draw(customer, first, date)
      wait(10s)
      draw(customer, second, date)
      exit_code = process.wait_for_exit(1m)
      expect (exit_code == 0 and process.stdout() == skipped.stdout)
        or (exit_code == 1 and process.stdout() == changed("logo").stdout)
      expect logo_stitches() == before
    }
    :run_until_stopped(customer, by_power_cut) => {
      before = logo_stitches()
      process = start_on(customer.design)
      wait(15s)
      if by_power_cut { power_loss() } else { process.signal(:term) }
      expect process.wait_for_exit(1m) is not none and logo_stitches() == before
    }
    :copy_in_stitches(look, is_cut_short) => {
      write_file("out/logo.stitches", look.text.first_bytes(if is_cut_short { 12 } else { 99 }))
      @last_saved = none
    }
    :delete_stitches => {
      if logo_stitches() is not none { remove_file("out/logo.stitches") }
      @last_saved = none
    }
  }
}

test "a later run converts only what's left" {
  with_designs(() => {
    rose_plays([], code: 1)
    expect run_on(both).exit_code == 1
    stdout = """
      Skipping 1 design already converted.
      [1/1] rose
        saved rose.stitches
      Done: 2 of 2.

      """
    expect run_on(both) == CommandResult { stdout }
    expect run_on(both).exit_code == 0 and conversions() == 3
  })
}

test "a design that was edited after its conversion is converted again" {
  with_designs(() => {
    expect run_on(both).exit_code == 0
    wait(1m)
    write_file("rose", "now in red only")
    rose_plays([:stdout("{red}end\n")])
    expect run_on(both).exit_code == 0 and conversions() == 3
    expect read_file("out/rose.stitches") == "{red}end\n"
  })
}

test "a revision that's dated before the last conversion is converted" {
  with_cat(() => {
    write_file("logo", in_red)
    write_file("revised", in_green)
    expect run_on("logo") == converted("logo.stitches")
    main_host().run_function(() => io.rename("revised", "logo"))
    expect run_on("logo") == converted("logo.stitches") and logo_stitches() == in_green
  })
}

test "a design that's dated an hour ahead is converted only once" {
  with_cat(() => {
    write_file("logo", in_red)
    set_date("logo", 1h)
    expect run_on("logo") == converted("logo.stitches")
    expect run_on("logo") == skipped
  })
}

test "another customer's design of the same name is converted, and a copy of it isn't" {
  with_cat(() => {
    write_file("smith/logo", in_red)
    write_file("jones/logo", in_green)
    expect run_on("smith/logo") == converted("logo.stitches")
    expect run_on("jones/logo") == converted("logo.stitches") and logo_stitches() == in_green
    write_file("copy/logo", in_green)
    expect run_on("copy/logo") == skipped
  })
}

test "two designs of one name that give the same stitches are both done" {
  with_designs(() => {
    write_file("smith/logo", "Smith's")
    write_file("jones/logo", "Jones's")
    for expected in [converted("logo.stitches"), skipped] {
      expect run_on("smith/logo") == expected
      expect run_on("jones/logo") == expected
    }
  })
}

test "a design isn't done by the pair of another with the same short name and the same bytes" {
  with_designs(() => {
    for name in ["rose.pes", "rose.jef"] { write_file(name, "petals") }
    expect run_on("rose.pes", :dst).exit_code == 0

    Exec.register_once("convert", Script { steps: [:stdout(in_green)] }, ["rose.jef"])
    expect run_on("rose.jef", :dst).exit_code == 0
    expect read_file("out/rose.colors") == "1. green: 1 stitch\nSize: 0.0 x 0.0 mm\n"

    expect run_on("rose.pes", :dst).exit_code == 0 and conversions() == 3
    expect pair_named("rose") == pair_for("rose", 3)
  })
}

test "stitches that were cut short, or are of unknown origin, are converted once more" {
  found = each("color green\nsti", in_green)
  with_cat(() => {
    write_file("logo", in_green)
    write_file("out/logo.stitches", found)
    expect run_on("logo") == converted("logo.stitches") and logo_stitches() == in_green
    expect run_on("logo") == skipped
  })
}

test "a design is done only while it and both of its files are as they were" {
  (path, is_deleted) = each(
    ("logo", false),
    ("out/logo.dst", false),
    ("out/logo.dst", true),
    ("out/logo.colors", false),
    ("out/logo.colors", true),
  )

  with_cat(() => {
    write_file("logo", in_red)
    expect run_on("logo", :dst) == converted("logo.dst") and run_on("logo", :dst) == skipped
    if is_deleted { remove_file(path) } else { write_file(path, in_green) }
    if not is_deleted and path.strip_prefix("out/") is some(edited) {
      expect run_on("logo", :dst) == blocked("logo", edited)
      remove_file(path)
    }

    expect run_on("logo", :dst) == converted("logo.dst") and run_on("logo", :dst) == skipped
    expect output_names().count(is_receipt) == 1
  })
}

test "a design isn't done if it or its stitches may not be read, and the batch goes on" {
  locked = each("rose", "out/rose.stitches")
  with_designs(() => {
    expect run_on(both).exit_code == 0
    main_host().run_function(() => file_details.chmod(system.any_path(locked), 0))
    note = if locked == "rose" { touched } else { "" }
    stdout = """
      Skipping 1 design already converted.
      [1/1] rose
        saved rose.stitches
      {note}Done: 2 of 2.

      """
    expect run_on(both) == CommandResult { stdout }
  })
}

// A receipt that's named in any other way would have all of a user's designs converted again.
test "receipts keep the names that they have on users' disks" {
  rose = "color red\nstitch 1 1\nend\n"
  fern = "color green\nstitch 2 2\nend\n"
  for_rose = ".nextcolor-receipt-618d663af0f1ec88a5a19defa65a2f80"
    + "-6d2d01b6437d91aee200631b61bc7f12-6d2d01b6437d91aee200631b61bc7f12"
  for_fern = ".nextcolor-receipt-f0a5da17e0ffa3a21c2b07c964d46579"
    + "-0433a1d18e40c13a507e45866f001e22-0433a1d18e40c13a507e45866f001e22"
  with_cat(() => {
    for path in ["rose", "out/rose.stitches"] { write_file(path, rose) }
    write_file("fern", fern)
    write_file("out/{for_rose}", "")
    for name in [".nextcolor-draft-0123", "SAMPLE-fern.sample", "SAMPLE-ivy.sample"] {
      write_file("out/{name}", "old\n")
    }

    stdout = """
      Skipping 1 design already converted.
      [1/1] fern
        saved fern.stitches
      Done: 2 of 2.

      """
    expect run_on(both) == CommandResult { stdout } and read_file("out/fern.stitches") == fern
    expect output_names()
      == [for_rose, for_fern, "SAMPLE-ivy.sample", "fern.stitches", "rose.stitches"]
  })
}

test "a design's receipts don't pile up, and other designs keep theirs" {
  with_cat(() => {
    write_file("fern", in_red)
    expect run_on("fern").exit_code == 0
    for contents in [in_red, in_green, whole] {
      write_file("logo", contents)
      expect run_on("logo") == converted("logo.stitches") and output_names().count(is_receipt) == 2
    }

    expect run_on("fern") == skipped
  })
}

test "after any history, a design is skipped only if it's done, and isn't redone if it is" (
  history: History,
  last: Customer,
) {
  with_cat(() => {
    draw(:smith, :left, :present)
    draw(:jones, :right, :present)
    var model = Model {}
    for step in history { model.play(step) }
    model.check_run(last.design)
  })
}

test "a design that's reported saved is still done after a power cut" {
  with_designs(() => {
    process = start_on(both)
    expect becomes_true(1m, () => process.stdout().contains("saved rose.stitches"))
    power_loss()
    expect run_on(both).stdout.starts_with("Skipping 1 design already converted.\n[1/1] fern")
    expect read_file("out/rose.stitches") == whole
  })
}

test "whatever fails while stitches are replaced, the next run is right about what's done" {
  next = each(Customer.all)
  with_cat(() => {
    write_file("smith/logo", in_red)
    write_file("jones/logo", in_green)
    expect run_on("smith/logo") == converted("logo.stitches")
    run = simulate(() => run_on("jones/logo"))
    expect logo_stitches() == in_red or logo_stitches() == in_green

    // Only the design that was being saved may be redone, and not once it's reported saved.
    is_done = match next {
      :smith => logo_stitches() == in_red
      :jones => run.stdout.contains("saved logo.stitches")
    }

    rerun = run_on(next.design)
    expect rerun == skipped or (rerun == converted("logo.stitches") and not is_done)
    expect logo_stitches() == read_file(next.design)
  })
}
