#!/usr/bin/env python3
"""Keeps real helpers waiting after their converter has exited.

The converter is bash, so each design is a script. It prints the file `stitches`.
"""
import contextlib, itertools, os, signal, subprocess, tempfile, time
from concurrent.futures import ThreadPoolExecutor
from tracing import can_trace

PROGRAM = os.environ["PROGRAM"]
PATIENCE = 60  # seconds, for a busy machine
SAVED = "  saved rose.stitches\nDone: 1 of 1.\n"
CUT_SHORT = """  failed: the stitches stop before their end line
  discarded
Done: 0 of 1. Run the same command again for the rest.
"""


def pause(process):
    process.send_signal(signal.SIGSTOP)
    time.sleep(3)
    process.send_signal(signal.SIGCONT)


def slow_disk():
    """Returns a command under which each write to a draft takes 1.2 seconds."""
    if not can_trace():
        return []
    delay = ["--trace=pwrite64", "--inject=pwrite64:delay_enter=1200ms"]
    return ["strace", "-f", "--seccomp-bpf", "-o", "/dev/null", *delay]


def convert(script, stitches, under=[], meanwhile=lambda process: None):
    """Returns the folder that it ran in, what it printed after its first line, and the warnings."""
    folder = tempfile.mkdtemp(dir=".")
    text = "color red\n" + "stitch 100 100\n" * stitches + "end\n"
    for name, contents in [("rose", script), ("stitches", text)]:
        with open(f"{folder}/{name}", "w") as file:
            file.write(contents)
    command = under + [PROGRAM, "-c", "bash", "-o", "out", "rose"]
    pipes = {"stdout": subprocess.PIPE, "stderr": subprocess.PIPE}
    with subprocess.Popen(command, cwd=folder, text=True, **pipes) as process:
        try:
            assert process.stdout.readline() == "[1/1] rose\n"
            time.sleep(0.5)
            meanwhile(process)
            report, warnings = process.communicate(timeout=PATIENCE)
        finally:
            process.kill()
    with contextlib.suppress(FileNotFoundError):
        assert open(f"{folder}/out/rose.stitches").read() == text, script
    return folder, report, warnings


THROUGH_TEE = "exec > >(tee conv.log); sleep 1; cat stitches"

assert convert(THROUGH_TEE, 6000, meanwhile=pause)[1:] == (SAVED, "")
assert convert(THROUGH_TEE, 24000, under=slow_disk())[1:] == (SAVED, "")

# The ways that the program can be slow to take a helper's output.
HOLDUPS = {
    "none": {},
    "a pause": {"meanwhile": pause},
    "a slow disk": {"under": slow_disk()},
    "warnings that nobody reads": {"meanwhile": lambda process: time.sleep(3)},
}

NUMBERS = "".join(f"{n + 1}\n" for n in range(50000))

# What a helper does, how its design ends, and its warnings, unless those never end.
HELPERS = [
    ("cat stitches", SAVED, ""),
    ("dd if=stitches bs=2049 status=none", SAVED, ""),  # This fills only half of each page.
    ("seq 50000 >&2; cat stitches", SAVED, NUMBERS),
    ("cat stitches; seq 50000 >&2", SAVED, NUMBERS),
    ("head -n -1 stitches; sleep 0.2; echo end", SAVED, ""),
    ("cat stitches; sleep 600", SAVED, ""),
    ("cat stitches; exec >&- 2>&-; sleep 600", SAVED, ""),
    ("cat stitches; yes careful >&2", SAVED, None),
    ("head -n -1 stitches; sleep 10; echo end", CUT_SHORT, ""),
    ("echo color red; while sleep 0.01; do echo stitch 1 1; done", CUT_SHORT, ""),
    ("echo color red; while :; do echo stitch 1 1; done", CUT_SHORT, ""),
    ("echo color red; yes stitch 1 1", CUT_SHORT, ""),
]


def ends_as_it_would_with_no_holdup(case):
    (helper, expected_report, expected_warnings), holdup = case
    script = f"sleep 1; ({helper}) & echo $! > helper"
    folder, report, warnings = convert(script, 24000, **HOLDUPS[holdup])
    assert report == expected_report, (helper, holdup, report)
    assert expected_warnings in (None, warnings), (helper, holdup, warnings[-200:])
    assert not os.path.exists(f"/proc/{int(open(f'{folder}/helper').read())}"), (helper, holdup)


with ThreadPoolExecutor(12) as pool:
    list(pool.map(ends_as_it_would_with_no_holdup, itertools.product(HELPERS, HOLDUPS)))
