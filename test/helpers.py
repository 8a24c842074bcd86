#!/usr/bin/env python3
"""Keeps real helpers waiting after their converter has exited.

The converter is bash, so each design is a script. It prints the file `stitches`.
"""
import contextlib, os, signal, subprocess, tempfile, time

PROGRAM = os.environ["PROGRAM"]
PATIENCE = 60  # seconds, for a busy machine
CAN_TRACE = subprocess.run("strace -o /dev/null true", shell=True).returncode == 0
SAVED = "  saved rose.stitches\nDone: 1 of 1.\n"


def pause(process):
    process.send_signal(signal.SIGSTOP)
    time.sleep(3)
    process.send_signal(signal.SIGCONT)


def slow_disk():
    """Returns a command under which each write to a draft takes 1.2 seconds."""
    if not CAN_TRACE:
        print("the slow disk isn't tried, as strace doesn't work here")
        return []
    delay = ["--trace=pwrite64", "--inject=pwrite64:delay_enter=1200ms"]
    return ["strace", "-f", "--seccomp-bpf", "-o", "/dev/null", *delay]


def convert(script, stitches, under=[], meanwhile=lambda process: None):
    """Returns the folder that it ran in, what it printed after its first line, and the warnings."""
    folder = tempfile.mkdtemp(dir=".")
    text = "color red\n" + "stitch 100 100\n" * stitches + "end\n"
    for name, contents in [("rose", script), ("stitches", text)]:
        with open(f"{folder}/{name}", "w") as file:
            file.write(contents)
    command = under + [PROGRAM, "-c", "bash", "-o", "out", "rose"]
    pipes = {"stdout": subprocess.PIPE, "stderr": subprocess.PIPE}
    with subprocess.Popen(command, cwd=folder, text=True, **pipes) as process:
        try:
            assert process.stdout.readline() == "[1/1] rose\n"
            time.sleep(0.5)
            meanwhile(process)
            report, warnings = process.communicate(timeout=PATIENCE)
        finally:
            process.kill()
    with contextlib.suppress(FileNotFoundError):
        assert open(f"{folder}/out/rose.stitches").read() == text, script
    return folder, report, warnings


THROUGH_TEE = "exec > >(tee conv.log); sleep 1; cat stitches"

assert convert(THROUGH_TEE, 6000, meanwhile=pause)[1:] == (SAVED, "")
assert convert(THROUGH_TEE, 24000, under=slow_disk())[1:] == (SAVED, "")
