#!/usr/bin/env python3
"""Types real Ctrl-Cs at the built program, on a pseudo-terminal, with real child processes.

The converter is sh, so each design is a script that says how its conversion goes. A script that
calls `gate` waits there until the test lets it go on. An argument picks the tests that it names.
"""
import fcntl, itertools, os, pty, re, select, signal, socket, subprocess, sys, tempfile, time

PROGRAM = os.environ["PROGRAM"]
PATIENCE = 20  # seconds, for a busy machine
ANSWERS = ["Finishing this design", "Finishing this color", "Stopping now"]
EARLY_ANSWERS = [
    "  No design will start. Finishing the check of what's done. Press twice more to stop now.",
    "  No design will start. Finishing the check of what's done. Press again to stop now.",
    "  Stopping now.",
]
ENDLESS = 1 << 40  # bytes, of a file that's all a hole, and takes many minutes to read
RED = "color red\nstitch 1 1\n"
GREEN = "color green\nstitch 2 2\n"
PRELUDE = """
echo $$ >> pids
gate() { touch waiting; for _ in $(seq 3000); do [ -e go ] && return; sleep 0.02; done; exit 9; }
"""

# Ignores all that it can, with a helper in its group, one in a new session, and an orphan.
STUBBORN = f"""
trap '' INT TERM HUP QUIT PIPE
sleep 60 & echo $! >> pids
setsid sleep 60 & echo $! >> pids
(setsid sleep 60 > /dev/null & echo $! >> pids)
printf '{RED}{GREEN}'
"""

TAKE_FOREGROUND = """python3 -c 'import os; os.tcsetpgrp(os.open("/dev/tty", 2), os.getpgrp())'"""


def until(condition, what):
    deadline = time.monotonic() + PATIENCE
    while not condition():
        assert time.monotonic() < deadline, f"gave up waiting for {what}"
        time.sleep(0.005)


def status(pid):
    """Returns a process's state and its parent's id, or nothing if it's gone."""
    try:
        return open(f"/proc/{pid}/stat").read().rpartition(") ")[2].split()[:2]
    except (FileNotFoundError, ProcessLookupError):
        return []


def is_running(pid):
    return status(pid)[:1] not in ([], ["Z"])


def survivors():
    return [pid for pid in open("pids").read().split() if is_running(pid)]


def descendants(ancestor):
    found = []
    for pid in filter(str.isdigit, os.listdir("/proc")):
        if status(pid)[1:] == [str(ancestor)]:
            found += [pid] + descendants(pid)
    return found


def saved():
    records = (".nextcolor-receipt-", ".nextcolor-tag-")
    names = [name for name in os.listdir("out") if not name.startswith(records)]
    return {name: open(f"out/{name}", encoding="latin-1").read() for name in names}


def strace(*options):
    """Returns a command that writes a program's system calls to `trace`, out of Ctrl-C's reach."""
    return ["strace", "-DDD", "-f", "-y", "-o", "trace", *options]


def can_trace():
    works = subprocess.run("strace -o /dev/null true", shell=True).returncode == 0
    if not works:
        print("not tried, as strace doesn't work here")
    return works


class Run:
    """Runs the design `rose`, with the given script, and then a quick one, `fern`.

    Waits for the script to make `waiting`, or for the program to open the endless file `reading`.
    The command `under` has to turn into the program.
    """

    def __init__(
        self, script, stdout=None, stderr=None, reading=None, converter="sh", under=[], options=[]
    ):
        for name, text in [("rose", script), ("fern", f"printf '{GREEN}end\\n'")]:
            with open(name, "w") as design:
                design.write(PRELUDE + text)
        self.screen = ""
        self.is_traced = under[:1] == ["strace"]
        self.pid, self.terminal = pty.fork()
        if self.pid == 0:
            for number, stream in [(1, stdout), (2, stderr)]:
                if stream is not None:
                    os.dup2(stream, number)
            for kind in [signal.SIGINT, signal.SIGHUP, signal.SIGPIPE]:
                signal.signal(kind, signal.SIG_DFL)
            command = under + [PROGRAM, *options, "-c", converter, "-o", "out", "rose", "fern"]
            os.execvp(command[0], command)
        if reading:
            until(lambda: self.has_open(reading), f"a read of {reading}")
        else:
            until(lambda: os.path.exists("waiting"), "the converter")

    def has_open(self, path):
        try:
            files = [os.stat(entry) for entry in os.scandir(f"/proc/{self.pid}/fd")]
            wanted = os.stat(path)
            return wanted.st_size == ENDLESS and any(os.path.samestat(wanted, f) for f in files)
        except FileNotFoundError:
            return False

    def shows(self, text):
        if text not in self.screen and select.select([self.terminal], [], [], 0)[0]:
            self.screen += os.read(self.terminal, 4096).decode(errors="replace")
        return text in self.screen

    def press(self, times, answers=ANSWERS):
        for earlier, answer in enumerate(answers[:times]):
            if earlier:
                time.sleep(0.06)  # Within 50 ms, it would be the same press.
            os.write(self.terminal, b"\x03")
            until(lambda: self.shows(answer), answer)

    def finish(self, expected_signal=signal.SIGINT):
        open("go", "w").close()
        self.ends_by(expected_signal)

    def ends_by(self, expected_signal):
        until(lambda: not is_running(self.pid), "the exit")
        code = os.waitstatus_to_exitcode(os.waitpid(self.pid, 0)[1])
        # Linux doesn't end a traced process at once by a fatal signal. Another thread may then take
        # the one that the program sends itself, and it exits with the shell's code for that signal.
        if self.is_traced and code == 128 + signal.SIGINT:
            code = -signal.SIGINT
        assert code == -expected_signal, f"it ended with {code}: {self.screen}"


def test_one_press_does_not_reach_the_converter():
    run = Run(f"printf '{RED}'; gate; printf '{GREEN}end\\n'")
    assert os.getpgid(int(open("pids").read())) != os.tcgetpgrp(run.terminal)
    run.press(1)
    run.finish()
    assert saved() == {"rose.stitches": RED + GREEN + "end\n"}


def test_three_presses_end_a_converter_that_asks_for_a_raw_terminal():
    run = Run("trap '' TTOU; stty raw < /dev/tty; gate")
    run.press(3)
    run.ends_by(signal.SIGINT)
    assert survivors() == [] and saved() == {}


def test_one_press_spares_a_converter_that_asks_to_be_the_foreground_job():
    run = Run(f"(trap '' TTOU; {TAKE_FOREGROUND}); printf '{RED}'; gate; echo end")
    run.press(1)
    run.finish()
    assert saved() == {"rose.stitches": RED + "end\n"}


def test_a_converter_in_an_interactive_shell_converts():
    run = Run(f"""bash --norc -ic "printf '{RED}'"; gate; echo end""")
    run.finish(expected_signal=0)
    assert saved() == {"rose.stitches": RED + "end\n", "fern.stitches": GREEN + "end\n"}


# Has its way with /dev/tty if it can open it, and then does one color's work.
MEDDLER = f"""
import fcntl, os, signal, sys, termios, time, tty
open("pids", "a").write(f"{{os.getpid()}}\\n")
signal.signal(signal.SIGTTOU, signal.SIG_IGN)
try:
    terminal = os.open("/dev/tty", os.O_RDWR)
    exec(sys.argv[1])
except OSError:
    pass
print({RED!r}, end="", flush=True)
os.mkdir("waiting")
for _ in range(3000):
    if os.path.exists("go"):
        sys.exit(print("end"))
    time.sleep(0.02)
"""

MEDDLING = [
    "pass",
    "tty.setraw(terminal)",
    "os.setpgid(0, 0); os.tcsetpgrp(terminal, os.getpid())",
    "os.read(terminal, 1)",
    "os.write(terminal, b'scribble')",
    "fcntl.ioctl(terminal, termios.TIOCSTI, b'\\x03')",
    "termios.tcflow(terminal, termios.TCOOFF)",
]


def can_reach(pid, terminal):
    """Whether a process has this device as its /dev/tty, or has it open."""
    own = int(open(f"/proc/{pid}/stat").read().rpartition(") ")[2].split()[4])
    return terminal in [own] + [os.stat(entry).st_rdev for entry in os.scandir(f"/proc/{pid}/fd")]


def test_nothing_that_the_converter_or_a_helper_does_reaches_the_terminal():
    with open("meddler", "w") as script:
        script.write(MEDDLER)
    command = f"{sys.executable} {os.path.abspath('meddler')}"
    for who, what, (presses, kept) in itertools.product(
        ["exec {}", "{} & wait"],
        MEDDLING,
        [(1, {"rose.stitches": RED + "end\n"}), (3, {})],
    ):
        os.chdir(tempfile.mkdtemp(dir="."))
        run = Run(who.format(f'{command} "{what}"'))
        terminal = os.stat(f"/proc/{run.pid}/fd/0").st_rdev
        assert not any(can_reach(pid, terminal) for pid in survivors()), (who, what)
        run.press(presses)
        run.finish()
        assert survivors() == [] and saved() == kept and "scribble" not in run.screen, (who, what)


def test_two_presses_with_a_split_marker_and_a_death_just_after_it():
    run = Run(f"printf '{RED}col'; gate; printf 'or green\\n'; kill -9 $$")
    run.press(2)
    run.finish()
    assert saved() == {"SAMPLE-rose.sample": RED + "SAMPLE ONLY: 1 color of an unfinished design\n"}


def test_two_presses_leave_no_helpers():
    run = Run(STUBBORN + "gate; echo color blue; sleep 60")
    until(lambda: any(GREEN in text for text in saved().values()), "the draft")
    run.press(2)
    run.finish()
    assert survivors() == []
    assert saved()["SAMPLE-rose.sample"].startswith(RED + GREEN + "SAMPLE ONLY: 2 colors")


def test_three_presses_end_any_converter():
    for ending in [
        "gate",
        "exec > /dev/null; echo end; gate",
        "echo end; gate",
        "touch waiting; kill -STOP $$",
        "touch waiting; read line < /dev/tty",
        "touch waiting; timeout --foreground 60 yes stitch 1 1",
        "touch waiting; for _ in $(seq 2000); do setsid sleep 60 & echo $! >> pids; sleep 0.01; done",
    ]:
        os.chdir(tempfile.mkdtemp(dir="."))
        run = Run(STUBBORN + ending)
        run.press(3)
        run.ends_by(signal.SIGINT)
        assert survivors() == [] and saved() == {}, ending


def test_three_presses_work_while_the_converter_cannot_be_loaded():
    # Opening a file that someone has a lease on waits, as it would on a hung network share.
    with open("leased", "w") as script:
        script.write("#!/bin/sh\nsleep 60\n")
    os.chmod("leased", 0o755)
    signal.signal(signal.SIGIO, lambda *_: open("waiting", "w").close())
    with open("leased") as lease:
        try:
            fcntl.fcntl(lease, fcntl.F_SETLEASE, fcntl.F_WRLCK)
        except OSError as error:
            print(f"not tried, as this file system has no leases: {error}")
            return
        run = Run("", converter="./leased")
        with open("pids", "w") as pids:
            assert pids.write(" ".join(descendants(run.pid))) > 0
        run.press(3)
        run.ends_by(signal.SIGINT)
    # A half-started converter may be killed only once the disk answers. See NOTES.md.
    until(lambda: survivors() == [], "the converter to end")
    assert saved() == {}


def test_presses_work_while_the_disk_hangs_at_the_end_of_a_save():
    if not can_trace():
        return
    # A hung rename uses up the five seconds, so the draft is left for the next run to remove.
    for calls, report, left in [
        ("/^rename", "Disk error: out/.nextcolor-draft-", ".nextcolor-draft-"),
        ("close", "saved rose.stitches", "rose.stitches"),
    ]:
        os.chdir(tempfile.mkdtemp(dir="."))
        only = ["-P", os.path.abspath("out/rose.stitches")] if calls == "close" else []
        hang = strace(*only, f"--trace={calls}", f"--inject={calls}:delay_enter={3 * PATIENCE}s")
        run = Run(f"printf '{RED}'; gate; echo end", under=hang)
        tracer = open(f"/proc/{run.pid}/status").read().split("TracerPid:")[1].split()[0]
        try:
            open("go", "w").close()
            until(lambda: "rose.stitches" in open("trace").read(), f"the call {calls}")
            run.press(3)
            until(lambda: run.shows(report), report)
            until(lambda: not is_running(run.pid), "the exit")
        finally:
            os.kill(int(tracer), signal.SIGKILL)
        run.ends_by(signal.SIGINT)
        [(name, text)] = saved().items()
        assert name.startswith(left) and text == RED + "end\n"


def test_three_presses_between_slow_renames_leave_both_files():
    if not can_trace():
        return
    # Together they take longer than the five seconds that either may.
    slow = strace("--trace=/^rename", "--inject=/^rename:delay_enter=3s")
    run = Run(f"printf '{RED}'; gate; echo end", under=slow, options=["--dst"])
    open("go", "w").close()
    until(lambda: "rose.dst" in open("trace").read(), "the first rename")
    run.press(3)
    until(lambda: run.shows("saved rose.dst"), "the report")
    run.ends_by(signal.SIGINT)
    assert sorted(saved()) == ["rose.colors", "rose.dst"]


def test_the_thread_that_hears_presses_makes_no_call_on_a_file():
    if not can_trace():
        return
    whole = f"printf '{RED}end\\n'"
    endings = [
        ("sh", f"gate; {whole}", 0, 0),
        ("sh", f"printf '{RED}'; gate; echo oops", 1, signal.SIGINT),
        ("sh", f"printf '{RED}'; gate; printf '{GREEN}'", 2, signal.SIGINT),
        ("sh", f"printf '{RED}'; gate; sleep 60", 3, signal.SIGINT),
        ("sh", f"mkdir out/rose.stitches out/rose.dst; gate; {whole}", 1, signal.SIGINT),
        ("./vanishing", f"rm vanishing; gate; {whole}", 0, -1),  # It exits with 1.
    ]
    for (converter, script, presses, end), options in itertools.product(endings, [[], ["--dst"]]):
        os.chdir(tempfile.mkdtemp(dir="."))
        os.symlink("/bin/sh", "vanishing")
        with open("fern", "w") as earlier:
            earlier.write(RED + "end\n")
        subprocess.run([PROGRAM, "--dst", "-c", "cat", "-o", "out", "fern"], stdout=subprocess.PIPE)
        for name in [".nextcolor-draft-old", "fern.stitches"]:
            open(f"out/{name}", "w").close()
        run = Run(script, converter=converter, under=strace("--trace=%file,%desc"), options=options)
        run.press(presses)
        run.finish(end)
        until(lambda: re.search(rf"(?m)^{run.pid} +\+\+\+", open("trace").read()), "the trace")

        # The first call is its own start, and a message may name any file.
        calls = re.findall(rf"(?m)^{run.pid} +(.*)", open("trace").read())[1:]
        assert any("[1/2] rose" in call for call in calls)
        calls = [call for call in calls if not re.match(r"write\(\d+</dev/pts", call)]
        on_files = [call for call in calls if re.search(r"\b(out|rose|fern|vanishing)\b", call)]
        assert on_files == [], script + "\n" + "\n".join(on_files)


def test_three_presses_work_when_nobody_reads_the_messages():
    reader, writer = os.pipe()
    os.write(writer, b"x" * fcntl.fcntl(writer, fcntl.F_SETPIPE_SZ, 4096))
    run = Run(STUBBORN + "gate", stdout=writer)
    until(lambda: os.write(run.terminal, b"\x03") and not is_running(run.pid), "the exit")
    run.ends_by(signal.SIGINT)
    assert survivors() == [] and saved() == {}


def test_presses_work_when_warnings_never_stop_or_nobody_reads_them():
    for stream in [os.open("/dev/null", os.O_WRONLY), os.pipe()[1]]:
        os.chdir(tempfile.mkdtemp(dir="."))
        run = Run(STUBBORN + "yes careful | head -c 999999999 >&2 & gate", stderr=stream)
        run.press(3)
        run.ends_by(signal.SIGINT)
        assert survivors() == [] and saved() == {}


def test_two_presses_do_not_wait_for_an_outsider_that_holds_the_warnings_open():
    run = Run(f"printf '{RED}'; gate; printf '{GREEN}'")
    with open(f"/proc/{int(open('pids').read())}/fd/2", "w"):
        run.press(2)
        run.finish()
    assert list(saved()) == ["SAMPLE-rose.sample"]


def test_presses_work_while_checking_what_is_done():
    os.mkdir("out")
    with open("out/rose.stitches", "w") as stitches:
        stitches.truncate(ENDLESS)
    run = Run("", reading="out/rose.stitches")
    run.press(3, EARLY_ANSWERS)
    until(lambda: run.shows("first design.\r\n"), "the last line")
    run.ends_by(signal.SIGINT)
    lines = run.screen.replace("^C", "").splitlines()
    assert lines == EARLY_ANSWERS + ["Stopped before the first design."], lines
    assert os.listdir("out") == ["rose.stitches"] and not os.path.exists("pids")
    os.remove("out/rose.stitches")


def test_presses_work_while_a_design_is_read_before_or_after_its_conversion():
    for design, kept in [("fern", {"rose.stitches": RED + "end\n"}), ("rose", {})]:
        os.chdir(tempfile.mkdtemp(dir="."))
        run = Run(f"truncate -s {ENDLESS} {design}; printf '{RED}end\\n'; exit\n", reading=design)
        run.press(3)
        run.ends_by(signal.SIGINT)
        assert saved() == kept and len(open("pids").read().split()) == 1
        os.remove(design)


def test_a_press_that_ends_the_reader_is_still_answered():
    reader, writer = os.pipe()
    run = Run(f"printf '{RED}'; gate; echo end", stdout=writer)
    os.close(reader)
    run.press(1)
    run.finish()
    assert saved() == {"rose.stitches": RED + "end\n"}


def test_a_press_is_answered_even_if_its_reader_ends_just_afterward():
    reader, writer = os.pipe()
    run = Run(f"printf '{RED}'; gate; echo end", stdout=writer)
    run.press(1)
    os.close(reader)
    run.finish()


def test_a_warning_is_harmless_after_a_press_has_ended_its_reader():
    reader, writer = os.pipe()
    run = Run(f"printf '{RED}'; gate; echo careful >&2; echo end", stderr=writer)
    os.close(reader)
    run.press(1)
    run.finish()
    assert saved() == {"rose.stitches": RED + "end\n"}


def test_a_warning_does_not_pause_the_converter_under_tostop():
    tostop = ["sh", "-c", 'stty tostop; exec "$@"', "sh"]
    run = Run(f"printf '{RED}'; gate; echo careful >&2; echo end", under=tostop)
    run.press(1)
    run.finish()
    assert saved() == {"rose.stitches": RED + "end\n"}


def open_stream(kind, name):
    """Returns a descriptor to write to, or none for the terminal, and one to read it back from."""
    if kind == "terminal":
        return None, None
    if kind == "file":
        return os.open(name, os.O_WRONLY | os.O_CREAT), os.open(name, os.O_RDONLY)
    if kind == "full":
        return os.open("/dev/full", os.O_WRONLY), None
    reader, writer = os.pipe() if "pipe" in kind else [s.detach() for s in socket.socketpair()]
    return writer, os.close(reader) if "dead" in kind else reader


STREAMS = ["terminal", "file", "full", "pipe", "dead pipe", "socket", "dead socket"]


def test_where_the_warnings_go_never_changes_what_is_saved():
    warn = "printf 'careful \\377\\r' >&2 || exit 7"
    script = f"{warn}; printf '{RED}'; gate; {warn}; printf '{GREEN}'; {warn}; echo end"
    sample = RED + "SAMPLE ONLY: 1 color of an unfinished design\n"
    for kind in STREAMS:
        for presses, kept, warnings in [
            (1, {"rose.stitches": RED + GREEN + "end\n"}, 3),
            (2, {"SAMPLE-rose.sample": sample}, 2),
        ]:
            os.chdir(tempfile.mkdtemp(dir="."))
            writer, reader = open_stream(kind, "errors")
            run = Run(script, stderr=writer)
            run.press(presses)
            run.finish()
            assert saved() == kept, kind
            if reader:
                assert os.read(reader, 4096).startswith(b"careful \xff\r" * warnings), kind


def test_wherever_the_messages_go_the_screen_shows_each_once_after_a_press():
    for output, errors in itertools.product(STREAMS, STREAMS):
        os.chdir(tempfile.mkdtemp(dir="."))
        (stdout, reader), (stderr, _) = open_stream(output, "log"), open_stream(errors, "errors")
        run = Run("gate", stdout=stdout, stderr=stderr)
        run.press(3)
        until(lambda: run.shows("Done: 0 of 2"), "the last line")
        run.ends_by(signal.SIGINT)
        for text in [run.screen] + ([os.read(reader, 4096).decode()] if reader else []):
            counts = [text.count(line) for line in ANSWERS + ["discarded", "Done"]]
            assert counts == [1] * 5, (output, errors, text)


def test_a_reader_never_gets_a_saved_line_without_its_note():
    # This kind of socket keeps each write apart, and a reader can be lost between any two.
    reader, writer = socket.socketpair(type=socket.SOCK_SEQPACKET)
    run = Run(f"sleep 0.05; gate; chmod 400 rose; printf '{RED}end\\n'", stdout=writer.fileno())
    run.finish(expected_signal=0)
    assert reader.recv(4096) == b"[1/2] rose\n"
    assert reader.recv(4096).startswith(b"  saved rose.stitches\n  note: ")


def test_closing_the_terminal_stops_everything():
    run = Run(STUBBORN + "gate")
    os.close(run.terminal)
    run.ends_by(signal.SIGHUP)
    assert survivors() == [] and saved() == {}


def test_killing_the_relay_ends_the_converter_and_the_next_run_tidies_up():
    run = Run(STUBBORN + "gate")
    os.kill(run.pid, signal.SIGKILL)
    run.ends_by(signal.SIGKILL)
    until(lambda: survivors() == [], "the helpers to end")
    assert all(name.startswith(".") for name in saved())

    # This converter succeeds, but leaves helpers that hold its pipe open.
    os.remove("waiting")
    Run(STUBBORN + "gate; echo end").finish(expected_signal=0)
    assert survivors() == []
    assert saved() == {"rose.stitches": RED + GREEN + "end\n", "fern.stitches": GREEN + "end\n"}


def test_helpers_that_outlast_their_converter_end_with_a_paused_relay():
    for ending in [signal.SIGTERM, signal.SIGKILL]:
        os.chdir(tempfile.mkdtemp(dir="."))
        run = Run(STUBBORN + "gate")
        os.kill(run.pid, signal.SIGSTOP)
        open("go", "w").close()
        until(lambda: not is_running(open("pids").read().split()[0]), "the converter to exit")
        time.sleep(0.1)
        assert len(survivors()) == 3
        os.kill(run.pid, ending)
        os.kill(run.pid, signal.SIGCONT)
        run.ends_by(ending)
        until(lambda: survivors() == [], "the helpers to end")
        assert all(name.startswith(".") for name in saved())


top = os.getcwd()
for name, test in list(globals().items()):
    if name.startswith("test_") and all(word in name for word in sys.argv[1:]):
        print(name, flush=True)
        os.chdir(tempfile.mkdtemp(dir=top))
        test()
