#!/usr/bin/env python3
"""Builds books with the real program, and checks each as a reader would. The proofs end before the pages.

This file has the scenes. artwork.py makes their drawings, pages.py reads a book back, and checks.py judges it.
"""
import dataclasses
import os
import pathlib
import random
import re
import subprocess

from artwork import CREAM, PALETTE, WHITE, as_png, as_text, exported, sample_drawings, scatter
from checks import by_square, check_book, check_hint, check_puzzle
from font import CHARACTERS, width_of
from legibility import check_page
from pages import ENGLISH, INDONESIAN, Grid, pages_in
from reasoning import effort, solve


@dataclasses.dataclass
class Built:
    table: str
    warnings: list
    pages: list


def build(files, *arguments):
    """Saves the files, which are bytes by name, and makes a book of them all. The arguments come after their names."""
    for name, contents in files.items():
        pathlib.Path(name).write_bytes(contents)
    command = [os.environ["PROGRAM"], *files, *arguments, "--out", "book.html"]
    printed = subprocess.run(command, check=True, capture_output=True, encoding="utf-8")
    book = pathlib.Path("book.html").read_text(encoding="utf-8")
    return Built(printed.stdout, printed.stderr.splitlines(), pages_in(book))


# The whole book, and what's hard to fit on its pages.

def check_whole_book(drawings, files, language):
    built = build(files, "--language", language.tag)
    puzzles = check_book(built.pages, built.table, drawings, language)
    assert len({row.split()[-1] for row in built.table.splitlines()[1:]}) == 4, "the drawings should have every grade"
    assert sum(len(grid.known()) for grid in puzzles) > 20, "the drawings should need starters"


def check_title(title):
    """Words that the artist chose fit as the book's title, as her name, and over two solutions side by side."""
    files = {"titled.txt": f"title: {title}\n#\n".encode()}
    cover, *_, solutions = build(files, "titled.txt", f"--title={title}", f"--author={title}").pages
    check_page(cover)
    check_page(solutions)

    # The book's title is white, so it can't be seen outside its dark panel.
    panel, label = next(pair for pair in zip(cover, cover[1:]) if pair[1]["text"] == title)
    assert width_of(label) <= panel["width"], f"{title} is {width_of(label)} wide, on a panel of {panel['width']}"


def check_long_runs(length):
    """A long run's clue is still right, and stays in its square, with each of the 26 letters."""
    rows = [[color] * length for color in PALETTE]
    _, _, puzzle, *_ = build({"stripes.txt": as_text(rows)}).pages
    check_puzzle(Grid(puzzle), by_square(rows))


# The same drawing in other files.

def check_copies():
    """A drawing is known again in every format."""
    rng = random.Random(1)
    rows = scatter(rng, 6, 5, 3, 0.6, palette=["#c8102e", "#c9102e", "#1d4e9e"])
    copies = {f"{style}.png": as_png(rng, rows, style, False) for style in ("rgb", "alpha", "deep", "indexed")}
    warnings = build(copies | {"typed.txt": as_text(rows)}).warnings
    assert warnings == [f"nonogram-book: puzzle {number} is the same drawing as puzzle 1" for number in range(2, 6)], warnings


def check_exports():
    """An exported drawing prints as it does when it's drawn square by square, but for its solution's blanks."""
    rng = random.Random(1)
    pale = "#fffffe"
    drawn = [[rng.choice([WHITE, WHITE, pale, "#000000", "#c8102e"]) for _ in range(13)] for _ in range(11)]
    plain = build({"art.txt": as_text(drawn)})
    _, _, *pages, _ = plain.pages

    def unpainted(page):
        return [shape for shape in page if shape["tag"] != "rect"]

    # The pale ink is exported as white. In the alpha style, what's given as white is clear, and so gray behind it.
    for style, sheet, ink in [("rgb", CREAM, WHITE), ("deep", CREAM, WHITE), ("alpha", WHITE, pale)]:
        squares = [[{WHITE: sheet, pale: ink}.get(color, color) for color in row] for row in drawn]
        png = as_png(rng, exported(rng, squares, 10, sheet), style, style == "deep")
        cleaned = build({"art.png": png}, "--background=auto", "--merge=2", "--trim", "--scale=auto")
        _, _, *new_pages, solution = cleaned.pages
        assert cleaned.table == plain.table
        assert list(map(unpainted, new_pages)) == list(map(unpainted, pages))
        assert Grid(new_pages[0]).paint == {s: color.replace(pale, ink) for s, color in Grid(pages[0]).paint.items()}
        assert not any(shape.get("fill") == CREAM for page in new_pages for shape in page)

        grid = Grid(solution[2:-1])
        blank = "#cfcfcf" if style == "alpha" else sheet
        assert grid.paint == {s: color.replace(sheet, blank) for s, color in by_square(squares).items()}


# The starters that the artist asks for.

def starter_options(squares):
    return [f"--starter=art.txt:{y + 1},{x + 1}" for y, x in squares]


def left_out_in(warnings):
    places = re.findall(r"at row (\d+), column (\d+), so it's left out", "\n".join(warnings))
    return [(int(y) - 1, int(x) - 1) for y, x in places]


def check_cat():
    """The three blank squares that are asked for have a × each, and nothing else is shown."""
    cat = (pathlib.Path(__file__).parent / "../examples/kucing.txt").read_bytes()
    asked = [(4, 14), (12, 13), (13, 12)]
    grid = Grid(build({"art.txt": cat}, *starter_options(asked)).pages[2])
    assert set(grid.known()) == set(asked) and all(grid.text[square] == "×" for square in asked)


def check_asked_starters(seed):
    """Each square that's asked for is printed or warned of, and all else goes by the printed puzzle."""
    rng = random.Random(seed)
    rows = scatter(rng, rng.randint(4, 12), rng.randint(4, 12), rng.randint(1, 3), rng.choice([0.15, 0.3]))
    drawing = by_square(rows)
    asked = rng.sample(list(drawing), rng.choice([1, 3, 10, len(drawing)]))
    built = build({"art.txt": as_text(rows)}, *starter_options(asked))
    _, _, puzzle, *hints, _ = built.pages
    grid = Grid(puzzle)
    answer, starters = check_puzzle(grid, drawing), grid.known()
    assert left_out_in(built.warnings) == [square for square in asked if square not in starters]
    for added in starters.keys() - asked:
        others = {square: answer[square] for square in [*asked, *starters] if square != added}
        assert len(solve(grid, others)) < len(drawing), f"{added} isn't needed, given those that were asked for"

    row = built.table.splitlines()[1].split()
    assert row[4:6] == [str(len(starters)), str(effort(grid, starters))], row
    assert hints
    for stage, page in enumerate(hints):
        check_hint(page[2:-1], grid, drawing, answer, starters, stage == 0, ENGLISH)


def main():
    drawings, files = sample_drawings()
    for language in (ENGLISH, INDONESIAN):
        check_whole_book(drawings, files, language)
    for title in ["NONOGRAM NUSANTARA", *(character * 40 for character in CHARACTERS.strip())]:
        check_title(title)
    for length in (10, 100):
        check_long_runs(length)

    check_copies()
    check_exports()

    check_cat()
    for seed in range(60):
        check_asked_starters(seed)


main()
