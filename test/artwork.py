"""Drawings for read_back.py, and the files that an artist would save them in.

A drawing is a list of rows, whose squares are colors such as "#c8102e".
"""
import itertools
import random
import string
import struct
import zlib

WHITE, CREAM = "#ffffff", "#f5ecd7"

# Some of these are as close as they can be to each other, or to the paper.
PALETTE = ["#c8102e", "#c9102e", "#c8112e", "#c8102f", "#fffffe", "#feffff", "#000000", "#1d4e9e"]
PALETTE += [f"#{14 * at:02x}{255 - 9 * at:02x}80" for at in range(26 - len(PALETTE))]

# Width, height, colors, and the share of squares that are filled.
LARGE = [(25, 25, 1, 0.45), (35, 30, 1, 0.7), (30, 35, 5, 0.7), (22, 18, 12, 0.3), (13, 2, 26, 1),
         (100, 1, 1, 0.5), (1, 100, 2, 0.5), (100, 4, 3, 0.6), (3, 100, 1, 0.7), (100, 100, 26, 0.97),
         (50, 50, 4, 0.9), (50, 3, 2, 0.7), (40, 14, 1, 0.7), (29, 50, 3, 0.9), (29, 23, 2, 0.8), (34, 26, 2, 0.8)]

# No single line settles a square on these, as they're printed. A letter is a color in the palette.
NEED_NOTES = ["a./.b", "..a/.ab/ab.", "a.b/.b./..a", ".b.a..aa./aaa...bb./b....a.aa/b..a.baa./.b.aaa..b/.bb...a.b",
              "/".join(string.ascii_lowercase.center(52, ".")[row:row + 27].ljust(27, ".") for row in range(27))]

# The passes of an interlaced PNG: first row, first column, row step and column step.
ADAM7 = [(0, 0, 8, 8), (0, 4, 8, 8), (4, 0, 8, 4), (0, 2, 4, 4), (2, 0, 4, 2), (0, 1, 2, 2), (1, 0, 2, 1)]


def scatter(rng, width, height, ink_count, share, palette=PALETTE):
    inks = rng.sample(palette, ink_count)
    squares = [rng.choice(inks) if rng.random() < share else WHITE for _ in range(width * height)]
    for at, ink in zip(rng.sample(range(len(squares)), len(squares)), inks):
        squares[at] = ink
    return [squares[at:at + width] for at in range(0, len(squares), width)]


def exported(rng, rows, times, sheet):
    """Enlarges a drawing, puts it on a sheet, and makes some of its black pixels a little lighter."""
    def pixel(color):
        return "#010102" if color == "#000000" and rng.random() < 0.1 else color

    lines = [[sheet] * 7 + [pixel(color) for color in row for _ in range(times)] + [sheet] * 2
             for row in rows for _ in range(times)]
    margin = [[sheet] * len(lines[0])]
    return margin * 3 + lines + margin * 11


def as_text(rows):
    symbols = dict(zip(PALETTE, string.ascii_lowercase))
    lines = [f"{symbol} = {color}" for color, symbol in symbols.items()]
    lines += ["".join(symbols.get(color, ".") for color in row) for row in rows]
    return "".join(line + "\n" for line in lines).encode()


def filtered(kind, row, above, pixel_size):
    stored = [kind]
    for left, up, corner, byte in zip(bytes(pixel_size) + row, above, bytes(pixel_size) + above, row):
        nearest = min((left, up, corner), key=lambda each: abs(left + up - corner - each))
        stored.append((byte - [0, left, up, (left + up) // 2, nearest][kind]) % 256)
    return bytes(stored)


def png_file(chunks):
    return b"\x89PNG\r\n\x1a\n" + b"".join(
        struct.pack(">I", len(body)) + name + body + struct.pack(">I", zlib.crc32(name + body))
        for name, body in chunks
    )


def as_png(rng, rows, style, is_interlaced):
    """Where a style has transparency, blank squares are clear, with an ink's color under them."""
    def rgb(color):
        return bytes.fromhex(color[1:])

    colors = [WHITE, *PALETTE]
    depth, code, extra_chunks, pixel = {
        "rgb": (8, 2, [], rgb),
        "deep": (16, 2, [], lambda color: b"".join(bytes([level, level]) for level in rgb(color))),
        "alpha": (8, 6, [], lambda color: rgb(PALETTE[0]) + b"\0" if color == WHITE else rgb(color) + b"\xff"),
        "indexed": (8, 3, [(b"PLTE", b"".join(map(rgb, PALETTE[:1] + PALETTE))), (b"tRNS", b"\0")],
                    lambda color: bytes([colors.index(color)])),
    }[style]

    stored = b""
    for top, left, down, across in ADAM7 if is_interlaced else [(0, 0, 1, 1)]:
        lines = [b"".join(map(pixel, row[left::across])) for row in rows[top::down] if row[left:]]
        for at, line in enumerate(lines):
            above = lines[at - 1] if at else bytes(len(line))
            stored += filtered(rng.randrange(5), line, above, len(pixel(WHITE)))

    packed = zlib.compress(stored)
    chunks = [(b"IHDR", struct.pack(">IIBBBBB", len(rows[0]), len(rows), depth, code, 0, 0, is_interlaced)),
              *extra_chunks, (b"tEXt", b"Author\0Sari"), (b"IDAT", packed[:7]), (b"IDAT", packed[7:]), (b"IEND", b"")]
    return png_file(chunks)


def sample_drawings():
    """Returns the drawings of a whole book, and their files as text or as some kind of PNG. Both go by file name."""
    rng = random.Random(1)
    small = [(rng.randint(1, 14), rng.randint(1, 14), rng.randint(1, 3), rng.choice([0.15, 0.3, 0.6]))
             for _ in range(40)]
    styles = itertools.cycle(["text", "rgb", "alpha", "deep", "indexed"])
    drawings, files = {}, {}
    for number, (shape, style) in enumerate(zip(small + LARGE, styles)):
        rows = scatter(rng, *shape)
        name = f"art{number}.txt" if style == "text" else f"art{number}.png"
        files[name] = as_text(rows) if style == "text" else as_png(rng, rows, style, number % 2)
        drawings[name] = rows
    colors = dict(zip(string.ascii_lowercase, PALETTE))
    for number, sketch in enumerate(NEED_NOTES):
        name = f"notes{number}.txt"
        drawings[name] = [[colors.get(symbol, WHITE) for symbol in row] for row in sketch.split("/")]
        files[name] = as_text(drawings[name])
    return drawings, files
