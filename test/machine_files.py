#!/usr/bin/env python3
"""Runs the largest designs that a machine file can hold through the built program, with --dst."""
import os, subprocess

PROGRAM = os.environ["PROGRAM"]
MAX_RECORDS = 9_999_999


def convert(name, text):
    with open(name, "w") as design:
        design.write(text)
    command = [PROGRAM, "--dst", "-c", "cat", "-o", "out", name]
    return subprocess.run(command, stdout=subprocess.PIPE, errors="replace").stdout


def too_large(line):
    return f"  failed: line {line} of the stitches: too large for a machine file\n  discarded\n"


# The most colors and the most records: 999 changes, 9,998,999 stitches and the last record.
there, back = "stitch 121 -1\n", "stitch 0 0\n"
colors = [f"color thread {n}\n" + (there + back) * 4999 for n in range(1000)]
full = "".join(colors) + (there + back) * 499 + there
assert "  saved full.dst\n" in convert("full.pes", full + "end\n")

header = b"LA:full            \rST:9999999\rCO:999\r+X:  121\r-X:    0\r+Y:    0\r-Y:    1\r"
header += b"AX:+  121\rAY:-    1\rMX:+    0\rMY:+    0\rPD:******\r\x1a"
out, home = bytes.fromhex("450507"), bytes.fromhex("8a0a0b")
records = b"\0\0\xc3".join([(out + home) * 4999] * 1000) + (out + home) * 499 + out + b"\0\0\xf3"
assert len(records) == 3 * MAX_RECORDS
assert open("out/full.dst", "rb").read() == header.ljust(512) + records

sheet = "".join(f"{n + 1}. thread {n}: 9998 stitches\n" for n in range(999))
sheet += "1000. thread 999: 10997 stitches\nSize: 12.1 x 0.1 mm\n"
assert open("out/full.colors").read() == sheet
assert convert("full.pes", full + "end\n").startswith("Skipping 1 design")

# One more record is too many, and so is one more color.
assert too_large(full.count("\n") + 1) in convert("over", full + back + "end\n")
assert too_large(2001) in convert("over", ("color red\n" + back) * 1001 + "end\n")

# So are a few of the longest moves. The first takes 827 records, and each of the others 1,653.
across = "color red\n" + "stitch 99999 0\nstitch -99999 0\n" * 4000 + "end\n"
assert too_large(2 + (MAX_RECORDS - 1 - 827) // 1653 + 1) in convert("over", across)
assert not any(name.startswith(("over", ".nextcolor-draft")) for name in os.listdir("out"))

# The longest name that leaves room for ".colors" is saved. A longer one is refused at the start.
small = "color red\n" + back + "end\n"
assert f"  saved {'n' * 248}.dst\n" in convert("n" * 248, small)
assert convert("n" * 249, small).startswith("Can't start: ")

# It's the short name that has to fit, though the refusal names the design in full.
assert f"  saved {'s' * 248}.dst\n" in convert("s" * 248 + ".petals", small)
assert convert("s" * 249 + ".pes", small).startswith(f"Can't start: {'s' * 249}.pes: ")

# A label has one _ for each byte, even of a name that isn't UTF-8.
convert(b"caf\xe9 \xc3\xa9", small)
assert open(b"out/caf\xe9 \xc3\xa9.dst", "rb").read(20) == b"LA:caf_ __         \r"
convert(b"th\xe9.p\xe9s", small)
assert open(b"out/th\xe9.dst", "rb").read(20) == b"LA:th_             \r"
