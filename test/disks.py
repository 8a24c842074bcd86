#!/usr/bin/env python3
"""Types real Ctrl-Cs at the built program while a real disk is slow or has hung."""
import fcntl, itertools, os, re, signal, subprocess, tempfile
from terminal import ENDLESS, GREEN, PATIENCE, PROGRAM, RED
from terminal import Run, is_running, run_tests, saved, status, survivors, until
from tracing import can_trace

EARLY_ANSWERS = [
    "  No design will start. Finishing the check of what's done. Press twice more to stop now.",
    "  No design will start. Finishing the check of what's done. Press again to stop now.",
    "  Stopping now.",
]


def strace(*options):
    """Returns a command that writes a program's system calls to `trace`, out of Ctrl-C's reach."""
    return ["strace", "-DDD", "-f", "-y", "-o", "trace", *options]


def descendants(ancestor):
    found = []
    for pid in filter(str.isdigit, os.listdir("/proc")):
        if status(pid)[1:] == [str(ancestor)]:
            found += [pid] + descendants(pid)
    return found


def test_presses_work_while_checking_what_is_done():
    os.mkdir("out")
    with open("out/rose.stitches", "w") as stitches:
        stitches.truncate(ENDLESS)
    run = Run("", reading="out/rose.stitches")
    run.press(3, EARLY_ANSWERS)
    until(lambda: run.shows("first design.\r\n"), "the last line")
    run.ends_by(signal.SIGINT)
    lines = run.screen.replace("^C", "").splitlines()
    assert lines == EARLY_ANSWERS + ["Stopped before the first design."], lines
    assert os.listdir("out") == ["rose.stitches"] and not os.path.exists("pids")
    os.remove("out/rose.stitches")


def test_presses_work_while_a_design_is_read_before_or_after_its_conversion():
    for design, kept in [("fern", {"rose.stitches": RED + "end\n"}), ("rose", {})]:
        os.chdir(tempfile.mkdtemp(dir="."))
        run = Run(f"truncate -s {ENDLESS} {design}; printf '{RED}end\\n'; exit\n", reading=design)
        run.press(3)
        run.ends_by(signal.SIGINT)
        assert saved() == kept and len(open("pids").read().split()) == 1
        os.remove(design)


def test_three_presses_work_while_the_converter_cannot_be_loaded():
    # Opening a file that someone has a lease on waits, as it would on a hung network share.
    with open("leased", "w") as script:
        script.write("#!/bin/sh\nsleep 60\n")
    os.chmod("leased", 0o755)
    signal.signal(signal.SIGIO, lambda *_: open("waiting", "w").close())
    with open("leased") as lease:
        try:
            fcntl.fcntl(lease, fcntl.F_SETLEASE, fcntl.F_WRLCK)
        except OSError as error:
            print(f"not tried, as this file system has no leases: {error}")
            return
        run = Run("", converter="./leased")
        with open("pids", "w") as pids:
            assert pids.write(" ".join(descendants(run.pid))) > 0
        run.press(3)
        run.ends_by(signal.SIGINT)
    # A half-started converter may be killed only once the disk answers. See README.md.
    until(lambda: survivors() == [], "the converter to end")
    assert saved() == {}


def test_presses_work_while_the_disk_hangs_at_the_end_of_a_save():
    if not can_trace():
        return
    # A hung rename uses up the five seconds, so the draft is left for the next run to remove.
    for calls, report, left in [
        ("/^rename", "Disk error: out/.nextcolor-draft-", ".nextcolor-draft-"),
        ("close", "saved rose.stitches", "rose.stitches"),
    ]:
        os.chdir(tempfile.mkdtemp(dir="."))
        only = ["-P", os.path.abspath("out/rose.stitches")] if calls == "close" else []
        hang = strace(*only, f"--trace={calls}", f"--inject={calls}:delay_enter={3 * PATIENCE}s")
        run = Run(f"printf '{RED}'; gate; echo end", under=hang)
        tracer = open(f"/proc/{run.pid}/status").read().split("TracerPid:")[1].split()[0]
        try:
            open("go", "w").close()
            until(lambda: "rose.stitches" in open("trace").read(), f"the call {calls}")
            run.press(3)
            until(lambda: run.shows(report), report)
            until(lambda: not is_running(run.pid), "the exit")
        finally:
            os.kill(int(tracer), signal.SIGKILL)
        run.ends_by(signal.SIGINT)
        [(name, text)] = saved().items()
        assert name.startswith(left) and text == RED + "end\n"


def test_three_presses_between_slow_renames_leave_both_files():
    if not can_trace():
        return
    # Together they take longer than the five seconds that either may.
    slow = strace("--trace=/^rename", "--inject=/^rename:delay_enter=3s")
    run = Run(f"printf '{RED}'; gate; echo end", under=slow, options=["--dst"])
    open("go", "w").close()
    until(lambda: "rose.dst" in open("trace").read(), "the first rename")
    run.press(3)
    until(lambda: run.shows("saved rose.dst"), "the report")
    run.ends_by(signal.SIGINT)
    assert sorted(saved()) == ["rose.colors", "rose.dst"]


def test_the_thread_that_hears_presses_makes_no_call_on_a_file():
    if not can_trace():
        return
    whole = f"printf '{RED}end\\n'"
    endings = [
        ("sh", f"gate; {whole}", 0, 0),
        ("sh", f"printf '{RED}'; gate; echo oops", 1, signal.SIGINT),
        ("sh", f"printf '{RED}'; gate; printf '{GREEN}'", 2, signal.SIGINT),
        ("sh", f"printf '{RED}'; gate; sleep 60", 3, signal.SIGINT),
        ("sh", f"mkdir out/rose.stitches out/rose.dst; gate; {whole}", 1, signal.SIGINT),
        ("./vanishing", f"rm vanishing; gate; {whole}", 0, -1),  # It exits with 1.
    ]
    for (converter, script, presses, end), options in itertools.product(endings, [[], ["--dst"]]):
        os.chdir(tempfile.mkdtemp(dir="."))
        os.symlink("/bin/sh", "vanishing")
        with open("fern", "w") as earlier:
            earlier.write(RED + "end\n")
        subprocess.run([PROGRAM, "--dst", "-c", "cat", "-o", "out", "fern"], stdout=subprocess.PIPE)
        for name in [".nextcolor-draft-old", "fern.stitches"]:
            open(f"out/{name}", "w").close()
        run = Run(script, converter=converter, under=strace("--trace=%file,%desc"), options=options)
        run.press(presses)
        run.finish(end)
        until(lambda: re.search(rf"(?m)^{run.pid} +\+\+\+", open("trace").read()), "the trace")

        # The first call is its own start, and a message may name any file.
        calls = re.findall(rf"(?m)^{run.pid} +(.*)", open("trace").read())[1:]
        assert any("[1/2] rose" in call for call in calls)
        calls = [call for call in calls if not re.match(r"write\(\d+</dev/pts", call)]
        on_files = [call for call in calls if re.search(r"\b(out|rose|fern|vanishing)\b", call)]
        assert on_files == [], script + "\n" + "\n".join(on_files)


run_tests(globals())
