// Designs that are changed or touched during their conversion.
import exec { Script }
import file_details
import io
import system { FileTime }
import server/scenarios { main_host, read_file, remove_file, wait, write_file }
import ../main { with_cat, with_designs }
import ./support/commands { Form, press_at, run_on, start_on }
import ./support/designs { green, in_green, in_red, red, set_date, steady_steps, whole }
import ./support/folder { logo_stitches, output_names, pair_named, saved }
import ./support/reports { changed, converted, design_changed, skipped, touched }

with scenarios

type Meddling = read | rewrite | touch | chmod | link | remove | lock

fn meddle(meddling: Meddling) {
  match meddling {
    :read => _ = read_file("logo")
    :rewrite => write_file("logo", in_green)
    :touch => set_date("logo", 1h)
    :chmod => main_host().run_function(() => file_details.chmod("logo", 0o400))
    :link => main_host().run_function(() => file_details.make_hard_link("logo", "work"))
    :remove => remove_file("logo")
    :lock => main_host().run_function(() => file_details.chmod("logo", 0))
  }
}

// How a design stands at one end of its conversion.
data Standing { text: Text, date: Int, is_readable: Bool }

fn each_standing(texts: [Text], dates: [Int]) -> Standing? {
  if each(false, true) { return none }
  Standing { text: each(texts), date: each(dates), is_readable: each(true, false) }
}

fn put_logo(standing: Standing?) {
  main_host().run_function(() => {
    io.remove("logo")
    some(logo) = standing else return
    io.save("logo", logo.text)
    date = FileTime.from_nanos(logo.date)
    file_details.set_times("logo", date, date)
    if not logo.is_readable { file_details.chmod("logo", 0) }
  })
}

// Whether anything that can be seen of the design shows other bytes or another date.
fn shows_change(before: Standing?, after: Standing?) -> Bool {
  last = after else return false
  first = before else return true
  first.date != last.date
    or first.text.size != last.text.size
    or (first.is_readable and last.is_readable and first.text != last.text)
}

test "a correction that's saved during the conversion is converted by the next run" {
  with_cat(() => {
    write_file("logo", in_red)
    process = start_on("logo")
    wait(15s)
    write_file("logo", in_green)
    expect process.wait_for_exit(1m) == 1
      and process.stdout() == changed("logo").stdout
      and saved() == ""
    expect run_on("logo") == converted("logo.stitches") and logo_stitches() == in_green
    expect run_on("logo") == skipped
  })
}

test "a design that an editor slowly saves again doesn't replace its machine file with a part" {
  with_cat(() => {
    write_file("logo", "{red}{green}end\n")
    expect run_on("logo", :dst) == converted("logo.dst")
    earlier = pair_named("logo")

    write_file("logo", whole)
    process = start_on("logo", :dst)
    wait(5s)
    write_file("logo", in_red)
    wait(10s)
    write_file("logo", whole)
    expect process.wait_for_exit(1m) == 1 and pair_named("logo") == earlier
    expect process.stdout() == changed("logo").stdout
  })
}

test "however a design stands before and after, it gets its real name just if it shows no change" {
  before = each_standing(["red"], [1])
  after = each_standing(["red", "tan", "green"], [0, 1, 2])
  (form, name, sample_name) =
    each((Form.text, "logo.stitches", "SAMPLE-logo.sample"), (:dst, "logo.dst", "SAMPLE-logo.dst"))

  presses = each(0, 2)
  with_designs(() => {
    write_file("logo", "")
    process = start_on("rose logo", form)
    wait(5s)
    put_logo(before)
    wait(50s)  // It's now in its last color.
    put_logo(after)
    press_at(process, [1s, 2s, 3s][..presses])
    expect process.wait_for_exit(1m) is not none
    has_changed = shows_change(before, after)
    expect output_names().has(name) == not has_changed
    kept = if presses == 2 { "kept 2 colors as {sample_name}" } else { "discarded" }
    report = if has_changed { "{design_changed}  {kept}\n" } else { "  saved {name}\n{touched}" }
    expect process.stdout().contains("{report}Done: {2 - Int(has_changed)} of 2.")
  })
}

test "whatever is done to a design, it fails or gets the note just if the next run converts it again" {
  meddling = each(Meddling.all)
  at = each(5s, 25s)
  with_designs(() => {
    write_file("logo", in_red)
    process = start_on("logo")
    wait(at)
    meddle(meddling)
    expect process.wait_for_exit(1m) == Int(meddling is :rewrite | :touch)
    expect process.stdout() == match meddling {
      :read => converted("logo.stitches").stdout
      :rewrite | :touch => changed("logo").stdout
      :chmod | :link | :remove | :lock => converted("logo.stitches", with_note: true).stdout
    }

    if meddling is :remove { write_file("logo", in_red) }
    expect (run_on("logo") == skipped) == (meddling is :read)
  })
}

test "a machine file whose design was linked meanwhile gets the note, and isn't done" {
  with_cat(() => {
    write_file("logo", in_red)
    process = start_on("logo", :dst)
    wait(15s)
    meddle(:link)
    expect process.wait_for_exit(1m) == 0
    expect process.stdout() == converted("logo.dst", with_note: true).stdout
    expect run_on("logo", :dst) == converted("logo.dst")
  })
}

test "a sample or a failure never gets the note" {
  meddling = each(Meddling.all)
  (presses, ending) = each((0, "discarded"), (2, "as SAMPLE-logo.sample"), (3, "discarded"))
  with_designs(() => {
    Exec.register("convert", Script { steps: steady_steps(), code: 1 })
    write_file("logo", in_red)
    process = start_on("logo")
    wait(1s)
    meddle(meddling)
    press_at(process, [1s, 2s, 3s][..presses])
    expect process.wait_for_exit(1m) is not none and not process.stdout().contains("note:")
    expect process.stdout().contains("{ending}\nDone: 0 of 1.")
  })
}

test "whatever fails, a design that's reported saved without the note is done" {
  meddling = each(Meddling.read, :touch, :link)
  with_cat(() => {
    write_file("logo", in_red)
    process = start_on("logo")
    wait(15s)
    meddle(meddling)
    _ = simulate(() => process.wait_for_exit(3h))
    output = process.stdout()
    if output.contains("saved logo.stitches") and not output.contains(touched) {
      expect run_on("logo") == skipped
    }
  })
}
