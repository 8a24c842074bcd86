#!/usr/bin/env python3
"""Types real Ctrl-Cs at the built program, and checks that the converter can't get in their way."""
import itertools, os, signal, sys, tempfile
from terminal import GREEN, RED, Run, run_tests, saved, survivors

TAKE_FOREGROUND = """python3 -c 'import os; os.tcsetpgrp(os.open("/dev/tty", 2), os.getpgrp())'"""

# Has its way with /dev/tty if it can open it, and then does one color's work.
MEDDLER = f"""
import fcntl, os, signal, sys, termios, time, tty
open("pids", "a").write(f"{{os.getpid()}}\\n")
signal.signal(signal.SIGTTOU, signal.SIG_IGN)
try:
    terminal = os.open("/dev/tty", os.O_RDWR)
    exec(sys.argv[1])
except OSError:
    pass
print({RED!r}, end="", flush=True)
os.mkdir("waiting")
for _ in range(3000):
    if os.path.exists("go"):
        sys.exit(print("end"))
    time.sleep(0.02)
"""

MEDDLING = [
    "pass",
    "tty.setraw(terminal)",
    "os.setpgid(0, 0); os.tcsetpgrp(terminal, os.getpid())",
    "os.read(terminal, 1)",
    "os.write(terminal, b'scribble')",
    "fcntl.ioctl(terminal, termios.TIOCSTI, b'\\x03')",
    "termios.tcflow(terminal, termios.TCOOFF)",
]


def can_reach(pid, terminal):
    """Whether a process has this device as its /dev/tty, or has it open."""
    own = int(open(f"/proc/{pid}/stat").read().rpartition(") ")[2].split()[4])
    return terminal in [own] + [os.stat(entry).st_rdev for entry in os.scandir(f"/proc/{pid}/fd")]


def test_one_press_does_not_reach_the_converter():
    run = Run(f"printf '{RED}'; gate; printf '{GREEN}end\\n'")
    assert os.getpgid(int(open("pids").read())) != os.tcgetpgrp(run.terminal)
    run.press(1)
    run.finish()
    assert saved() == {"rose.stitches": RED + GREEN + "end\n"}


def test_two_presses_with_a_split_marker_and_a_death_just_after_it():
    run = Run(f"printf '{RED}col'; gate; printf 'or green\\n'; kill -9 $$")
    run.press(2)
    run.finish()
    assert saved() == {"SAMPLE-rose.sample": RED + "SAMPLE ONLY: 1 color of an unfinished design\n"}


def test_three_presses_end_a_converter_that_asks_for_a_raw_terminal():
    run = Run("trap '' TTOU; stty raw < /dev/tty; gate")
    run.press(3)
    run.ends_by(signal.SIGINT)
    assert survivors() == [] and saved() == {}


def test_one_press_spares_a_converter_that_asks_to_be_the_foreground_job():
    run = Run(f"(trap '' TTOU; {TAKE_FOREGROUND}); printf '{RED}'; gate; echo end")
    run.press(1)
    run.finish()
    assert saved() == {"rose.stitches": RED + "end\n"}


def test_a_converter_in_an_interactive_shell_converts():
    run = Run(f"""bash --norc -ic "printf '{RED}'"; gate; echo end""")
    run.finish(expected_signal=0)
    assert saved() == {"rose.stitches": RED + "end\n", "fern.stitches": GREEN + "end\n"}


def test_nothing_that_the_converter_or_a_helper_does_reaches_the_terminal():
    with open("meddler", "w") as script:
        script.write(MEDDLER)
    command = f"{sys.executable} {os.path.abspath('meddler')}"
    for who, what, (presses, kept) in itertools.product(
        ["exec {}", "{} & wait"],
        MEDDLING,
        [(1, {"rose.stitches": RED + "end\n"}), (3, {})],
    ):
        os.chdir(tempfile.mkdtemp(dir="."))
        run = Run(who.format(f'{command} "{what}"'))
        terminal = os.stat(f"/proc/{run.pid}/fd/0").st_rdev
        assert not any(can_reach(pid, terminal) for pid in survivors()), (who, what)
        run.press(presses)
        run.finish()
        assert survivors() == [] and saved() == kept and "scribble" not in run.screen, (who, what)


run_tests(globals())
