"""Finds out whether strace works here, for the scripts that slow a disk or watch calls with it."""
import functools, subprocess


@functools.cache
def can_trace():
    works = subprocess.run("strace -o /dev/null true", shell=True).returncode == 0
    if not works:
        print("what needs strace isn't tried, as it doesn't work here")
    return works
