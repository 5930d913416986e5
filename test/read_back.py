#!/usr/bin/env python3
"""Builds a book, and checks it as a reader would, from nothing but the shapes on its pages.

The proofs end before the pages are drawn, so this covers the rest of the way. Its solver shares
nothing with the program's.
"""
import functools
import itertools
import os
import random
import re
import subprocess

BLANK = "."
PALETTE = {"a": "#c8102e", "b": "#1d4e9e", "c": "#f2c94c"}


def make_drawings():
    rng = random.Random(1)
    drawings = {}
    for number in range(40):
        width, height = rng.randint(1, 14), rng.randint(1, 14)
        inks, share = "abc"[: rng.randint(1, 3)], rng.choice([0.15, 0.3, 0.6])
        rows = [[rng.choice(inks) if rng.random() < share else BLANK for _ in range(width)]
                for _ in range(height)]
        rows[rng.randrange(height)][rng.randrange(width)] = "a"
        with open(f"art{number}.txt", "w") as file:
            file.writelines(f"{symbol} = {color}\n" for symbol, color in PALETTE.items())
            file.writelines("".join(row) + "\n" for row in rows)
        drawings[f"art{number}"] = {
            (y, x): PALETTE.get(symbol, BLANK)
            for y, row in enumerate(rows) for x, symbol in enumerate(row)
        }
    return drawings


def shapes_on(page):
    return [
        {"tag": tag, "text": text, **dict(re.findall(r'([\w-]+)="([^"]*)"', attributes))}
        for tag, attributes, text in re.findall(r"<(rect|line|text) ([^>]*)>([^<\n]*)", page)
    ]


class Grid:
    """The grid that some shapes draw. Clues are in squares at negative positions."""

    def __init__(self, shapes):
        rules = [s for s in shapes if s["tag"] == "line"]
        xs = sorted({int(s["x1"]) for s in rules if s["x1"] == s["x2"]})
        ys = sorted({int(s["y1"]) for s in rules if s["y1"] == s["y2"]})
        side, self.width, self.height = xs[1] - xs[0], len(xs) - 1, len(ys) - 1
        self.paint, self.text = {}, {}
        for shape in shapes:
            if shape["tag"] == "line":
                continue
            square = ((int(shape["y"]) - ys[0]) // side, (int(shape["x"]) - xs[0]) // side)
            if shape["tag"] == "text":
                if shape["text-anchor"] == "middle":
                    self.text[square] = shape["text"]
            elif shape["width"] == shape["height"] and shape["fill"] != "#fff0a0":
                self.paint[square] = shape["fill"]
        self.squares = list(itertools.product(range(self.height), range(self.width)))

    def lines(self):
        return [("row", y) for y in range(self.height)] + [("column", x) for x in range(self.width)]

    def square(self, line, at):
        return (line[1], at) if line[0] == "row" else (at, line[1])

    def along(self, line):
        return [self.square(line, at) for at in range(self.width if line[0] == "row" else self.height)]

    def clue(self, line):
        runs = []
        while text := self.text.get(self.square(line, -1 - len(runs))):
            length, letter = re.fullmatch(r"(\d+)([A-Z]?)", text).groups()
            runs.insert(0, (letter or "#", int(length)))
        assert runs, f"{line} has no clue"
        return tuple(run for run in runs if run[1] > 0)

    def known(self):
        return {
            square: self.text.get(square, "#").replace("×", BLANK)
            for square in self.squares if square in self.paint or square in self.text
        }


@functools.lru_cache(None)
def ways(clue, length):
    """Lists every way to fill in a line."""
    if not clue:
        return [BLANK * length]
    (ink, size), rest = clue[0], clue[1:]
    run = ink * size + (BLANK if rest and rest[0][0] == ink else "")
    return [BLANK * skip + run + tail
            for skip in range(length - len(run) + 1)
            for tail in ways(rest, length - skip - len(run))]


def narrow(clue, options):
    fitting = [way for way in ways(clue, len(options)) if all(map(set.__contains__, options, way))]
    return [{way[at] for way in fitting} for at in range(len(options))]


def solve(grid, known):
    """Returns the squares that reasoning on single lines settles."""
    board = {square: set(known.get(square, ".#ABC")) for square in grid.squares}
    while True:
        before = dict(board)
        for line in grid.lines():
            squares = grid.along(line)
            board.update(zip(squares, narrow(grid.clue(line), [board[s] for s in squares])))
        if board == before:
            return {square: min(left) for square, left in board.items() if len(left) == 1}


def check_puzzle(grid, drawing):
    starters = grid.known()
    answer = solve(grid, starters)
    colors = {text[-1]: grid.paint[square] for square, text in grid.text.items() if text[-1].isupper()}
    colors.update({BLANK: BLANK, "#": PALETTE["a"]})
    assert {square: colors[ink] for square, ink in answer.items()} == drawing
    for starter in starters:
        others = {square: ink for square, ink in starters.items() if square != starter}
        assert len(solve(grid, others)) < len(drawing), f"{starter} isn't needed"
    return answer


def check_hint(shapes, puzzle, answer, told):
    known = Grid(shapes).known()
    assert told.items() <= known.items() <= answer.items()

    words = " ".join(shape["text"] for shape in shapes if shape.get("text-anchor") == "start")
    kind, number = re.search(r"Look at (\w+) (\d+)\.", words).groups()
    line = (kind, int(number) - 1)
    found = {}
    for places, state in re.findall(r"Squares? ([\d–, ]+) (?:is|are) (?:color )?(\w+)\.", words):
        for first, last in re.findall(r"(\d+)–?(\d*)", places):
            for at in range(int(first) - 1, int(last or first)):
                found[puzzle.square(line, at)] = {"blank": BLANK, "filled": "#"}.get(state, state)

    squares = puzzle.along(line)
    left = narrow(puzzle.clue(line), [set(known.get(square, ".#ABC")) for square in squares])
    assert found
    assert found == {s: min(inks) for s, inks in zip(squares, left) if len(inks) == 1 and s not in known}
    told.update(known | found)


def split_after(shapes, is_last):
    """Splits the shapes of a page that several puzzles share, without its heading and number."""
    part = []
    for shape in shapes[2:-1]:
        part.append(shape)
        if is_last(shape):
            yield part
            part = []


def main():
    drawings = make_drawings()
    files = [f"{name}.txt" for name in drawings]
    subprocess.run([os.environ["PROGRAM"], *files, "--out", "book.html"], check=True, capture_output=True)
    with open("book.html", encoding="utf-8") as file:
        pages = [shapes_on(page) for page in file.read().split("<svg")[3:]]

    def pages_headed(start):
        return [page for page in pages if page[0]["text"].startswith(start)]

    titles = []
    for page in pages_headed("Solutions"):
        for shapes in split_after(page, lambda shape: shape["tag"] == "text"):
            titles.append(shapes[-1]["text"].removeprefix(f"{len(titles) + 1}. "))
            grid = Grid(shapes)
            assert {s: grid.paint.get(s, BLANK) for s in grid.squares} == drawings[titles[-1]]
    assert sorted(titles) == sorted(drawings)

    puzzles = [Grid(page) for page in pages_headed("Puzzle")]
    answers = [check_puzzle(grid, drawings[title]) for grid, title in zip(puzzles, titles, strict=True)]
    told = [grid.known() for grid in puzzles]
    assert sum(map(len, told)) > 20, "the drawings should need starters"

    hinted = []
    for page in pages_headed("Hints"):
        for shapes in split_after(page, lambda shape: shape.get("width") == "18000"):
            at = next(int(s["text"][7:]) for s in shapes if s["text"].startswith("Puzzle ")) - 1
            check_hint(shapes, puzzles[at], answers[at], told[at])
            hinted.append(at)
    assert all(1 <= hinted.count(at) <= 3 for at in range(len(puzzles)))


main()
