#!/usr/bin/env python3
"""Runs files of 4,096 pixels a side through every option: a drawing as PNG and as text, and a photograph."""
import os
import random
import struct
import subprocess
import zlib

from artwork import png_file

SIDE = 4096
OPTIONS = ["--background", "auto", "--merge", "2", "--trim", "--scale", "auto"]


def save_png(name, rows):
    header = struct.pack(">IIBBBBB", SIDE, SIDE, 8, 2, 0, 0, 0)
    packed = zlib.compress(b"".join(b"\0" + row for row in rows), 1)
    with open(name, "wb") as file:
        file.write(png_file([(b"IHDR", header), (b"IDAT", packed), (b"IEND", b"")]))


def slope(ink, sheet):
    """Returns the rows of a drawing of 100 squares a side, at 40 times its size in the middle of a sheet."""
    lengths = [0] * 48 + [40 * (1 + row // 40) for row in range(4000)] + [0] * 48
    return (sheet * 48 + ink * length + sheet * (SIDE - 48 - length) for length in lengths)


def run(*arguments):
    # These take under 10 seconds. The limit leaves room for a slow, busy machine.
    command = [os.environ["PROGRAM"], *arguments, "--out", "book.html"]
    return subprocess.run(command, capture_output=True, text=True, timeout=60)


save_png("slope.png", slope(b"\0\0\0", b"\xf5\xec\xd7"))
with open("slope.txt", "wb") as text:
    text.write(b"\n".join(slope(b"#", b".")))
result = run("slope.png", "slope.txt", *OPTIONS)
assert result.returncode == 0 and result.stdout.count("100x100") == 2, result
assert "puzzle 1: background #f5ecd7, trimmed to 4000x4000, scale 40\n" in result.stderr, result
assert "puzzle 2 is the same drawing as puzzle 1\n" in result.stderr, result

# Noise has ten million colors, which is far more than any real photograph.
rng = random.Random(1)
save_png("photo.png", (rng.randbytes(3 * SIDE) for _ in range(SIDE)))
for options in ([], OPTIONS):
    result = run("photo.png", *options)
    assert result.returncode == 1 and "it's 4096 by 4096 squares" in result.stderr, result
