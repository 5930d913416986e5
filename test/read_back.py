#!/usr/bin/env python3
"""Builds a book, and checks it as a reader would, from nothing but the shapes on its pages.

The proofs end before the pages are drawn, so this covers the rest of the way. It starts from the
files in artwork.py, and solves the puzzles with reasoning.py.
"""
import os
import random
import re
import subprocess

from artwork import CREAM, PALETTE, WHITE, as_png, as_text, exported, save_drawings, scatter
from checks import by_square, check_book, check_hint, check_puzzle
from font import CHARACTERS, width_of
from legibility import check_page
from pages import ENGLISH, INDONESIAN, Grid, pages_in
from reasoning import effort, solve


def build(*arguments):
    """Returns what the command prints, and the shapes on each page of its book."""
    command = [os.environ["PROGRAM"], *arguments, "--out", "book.html"]
    summary = subprocess.run(command, check=True, capture_output=True, encoding="utf-8").stdout
    with open("book.html", encoding="utf-8") as file:
        return summary, pages_in(file.read())


def check_whole_book(files, language):
    summary, book = build(*files, "--language", language.tag)
    puzzles = check_book(book, summary, files, language)
    assert len({row.split()[-1] for row in summary.splitlines()[1:]}) == 4, "the drawings should have every grade"
    assert sum(len(grid.known()) for grid in puzzles) > 20, "the drawings should need starters"


def check_title(title):
    """Words that the artist chose fit as the book's title, as her name, and over two solutions side by side."""
    with open("titled.txt", "w", encoding="utf-8") as file:
        file.write(f"title: {title}\n#\n")
    _, (cover, *_, solutions) = build("titled.txt", "titled.txt", f"--title={title}", f"--author={title}")
    check_page(cover)
    check_page(solutions)

    # The book's title is white, so it can't be seen outside its dark panel.
    panel, label = next(pair for pair in zip(cover, cover[1:]) if pair[1]["text"] == title)
    assert width_of(label) <= panel["width"], f"{title} is {width_of(label)} wide, on a panel of {panel['width']}"


def check_long_runs(length):
    """A long run's clue is still right, and stays in its square, with each of the 26 letters."""
    rows = [[color] * length for color in PALETTE]
    with open("stripes.txt", "wb") as file:
        file.write(as_text(rows))
    _, (_, _, puzzle, *_) = build("stripes.txt")
    check_puzzle(Grid(puzzle), by_square(rows))


def check_copies():
    """A drawing is known again in every format, and each warning comes before the table."""
    rng = random.Random(1)
    rows = scatter(rng, 6, 5, 3, 0.6)
    copies = {f"{style}.png": as_png(rng, rows, style, False) for style in ("rgb", "alpha", "deep", "indexed")}
    copies["typed.txt"] = as_text(rows)
    for name, contents in copies.items():
        with open(name, "wb") as file:
            file.write(contents)
    command = [os.environ["PROGRAM"], *copies, "--out", "book.html"]
    printed = subprocess.run(command, check=True, stdout=subprocess.PIPE, stderr=subprocess.STDOUT, text=True).stdout
    copy, pale = "is the same drawing as puzzle 1", "has the ink #fffffe, which is hard to see against its background"
    warnings = [(1, pale)] + [(number, warning) for number in range(2, 6) for warning in (copy, pale)]
    assert printed.startswith("".join(f"nonogram-book: puzzle {number} {text}\n" for number, text in warnings) + "No."), printed


def check_exports():
    """An exported drawing prints as it does when it's drawn square by square, but for its solution's blanks."""
    rng = random.Random(1)
    pale = "#fffffe"
    drawn = [[rng.choice([WHITE, WHITE, pale, "#000000", "#c8102e"]) for _ in range(13)] for _ in range(11)]
    with open("art.txt", "wb") as file:
        file.write(as_text(drawn))
    summary, (_, _, *pages, _) = build("art.txt")

    def unpainted(page):
        return [shape for shape in page if shape["tag"] != "rect"]

    # The pale ink is exported as white. In the alpha style, what's given as white is clear, and so gray behind it.
    for style, sheet, ink in [("rgb", CREAM, WHITE), ("deep", CREAM, WHITE), ("alpha", WHITE, pale)]:
        squares = [[{WHITE: sheet, pale: ink}.get(color, color) for color in row] for row in drawn]
        with open("art.png", "wb") as file:
            file.write(as_png(rng, exported(rng, squares, 10, sheet), style, style == "deep"))
        new_summary, (_, _, *new_pages, solution) = build("art.png", "--background=auto", "--merge=2", "--trim", "--scale=auto")
        assert new_summary == summary
        assert list(map(unpainted, new_pages)) == list(map(unpainted, pages))
        assert Grid(new_pages[0]).paint == {s: color.replace(pale, ink) for s, color in Grid(pages[0]).paint.items()}
        assert not any(shape.get("fill") == CREAM for page in new_pages for shape in page)

        grid = Grid(solution[2:-1])
        blank = "#cfcfcf" if style == "alpha" else sheet
        assert grid.paint == {s: color.replace(sheet, blank) for s, color in by_square(squares).items()}


def build_with_starters(rows, asked):
    """Returns the table's row, the squares that are said to be left out, and the pages after the instructions."""
    with open("art.txt", "wb") as file:
        file.write(as_text(rows))
    starters = [f"--starter=art.txt:{y + 1},{x + 1}" for y, x in asked]
    command = [os.environ["PROGRAM"], "art.txt", *starters, "--out", "book.html"]
    printed = subprocess.run(command, check=True, capture_output=True, encoding="utf-8")
    left_out = [(int(y) - 1, int(x) - 1) for y, x in re.findall(r"at row (\d+), column (\d+), so it's left out", printed.stderr)]
    with open("book.html", encoding="utf-8") as file:
        return printed.stdout.splitlines()[1].split(), left_out, pages_in(file.read())[2:]


def check_cat():
    """The three blank squares that are asked for have a × each, and nothing else is shown."""
    with open(os.path.join(os.path.dirname(__file__), "../examples/kucing.txt"), encoding="utf-8") as file:
        rows = [["#000000" if symbol == "#" else WHITE for symbol in row] for row in file.read().split()[2:]]
    asked = [(4, 14), (12, 13), (13, 12)]
    grid = Grid(build_with_starters(rows, asked)[2][0])
    assert set(grid.known()) == set(asked) and all(grid.text[square] == "×" for square in asked)


def check_asked_starters(seed):
    """Each square that's asked for is printed or warned of, and all else goes by the printed puzzle."""
    rng = random.Random(seed)
    rows = scatter(rng, rng.randint(4, 12), rng.randint(4, 12), rng.randint(1, 3), rng.choice([0.15, 0.3]))
    drawing = by_square(rows)
    asked = rng.sample(list(drawing), rng.choice([1, 3, 10, len(drawing)]))
    row, left_out, (puzzle, *hints, _) = build_with_starters(rows, asked)
    grid = Grid(puzzle)
    answer, starters = check_puzzle(grid, drawing), grid.known()
    assert left_out == [square for square in asked if square not in starters]
    for added in starters.keys() - asked:
        others = {square: answer[square] for square in [*asked, *starters] if square != added}
        assert len(solve(grid, others)) < len(drawing), f"{added} isn't needed, given those that were asked for"

    assert row[4:6] == [str(len(starters)), str(effort(grid, starters))], row
    assert hints
    for stage, page in enumerate(hints):
        check_hint(page[2:-1], grid, drawing, answer, starters, stage == 0, ENGLISH)


def main():
    check_cat()
    for seed in range(60):
        check_asked_starters(seed)
    check_copies()
    check_exports()
    for title in ["NONOGRAM NUSANTARA", *(character * 40 for character in CHARACTERS.strip())]:
        check_title(title)
    for length in (10, 100):
        check_long_runs(length)

    files = save_drawings()
    for language in (ENGLISH, INDONESIAN):
        check_whole_book(files, language)


main()
