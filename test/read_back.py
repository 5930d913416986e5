#!/usr/bin/env python3
"""Builds a book, and checks it as a reader would, from nothing but the shapes on its pages.

The proofs end before the pages are drawn, so this covers the rest of the way. It starts from the
files in artwork.py, and solves the puzzles with reasoning.py.
"""
import os
import random
import re
import string
import subprocess

from artwork import CREAM, PALETTE, WHITE, as_png, as_text, exported, save_drawings, scatter
from font import CHARACTERS, width_of
from legibility import box_around, box_of, check_apart, check_page
from pages import (ENGLISH, HIGHLIGHT, INDONESIAN, POINTER, Grid, pages_in, read_clue, read_findings, read_inks,
                   read_positions, words_in)
from reasoning import BLANK, effort, narrow, options_for, solve


def by_square(rows):
    return {(y, x): color for y, row in enumerate(rows) for x, color in enumerate(row)}


def inks_of(drawing):
    """Returns the letter of each color. They're lettered in the order that they first appear."""
    colors = [color for color in dict.fromkeys(drawing.values()) if color != WHITE]
    return {WHITE: BLANK, **dict(zip(colors, string.ascii_uppercase if len(colors) > 1 else "#"))}


def check_paint(grid, drawing):
    """Each lettered square or clue has its letter's color, and a lone color is printed in black."""
    colors = {ink: color for color, ink in inks_of(drawing).items()} | {"#": "#000000"}
    lettered = {square: text[-1] for square, text in grid.text.items() if text[-1].isupper()}
    for square, ink in (grid.known() | lettered).items():
        paint = grid.paint.get(square, WHITE).replace(HIGHLIGHT, WHITE)
        assert paint == colors[ink], f"{square} is {paint}, but says {ink}"


def check_puzzle(grid, drawing):
    check_paint(grid, drawing)
    starters, inks = grid.known(), inks_of(drawing)
    answer = solve(grid, starters)
    assert answer == {square: inks[color] for square, color in drawing.items()}
    for starter in starters:
        others = {square: ink for square, ink in starters.items() if square != starter}
        assert len(solve(grid, others)) < len(drawing), f"{starter} isn't needed"
    return answer


def check_grades(pages, puzzles, titles, summary, language):
    """The order, the printed grades and the command's table all follow from the printed puzzles."""
    efforts = [effort(grid, grid.known()) for grid in puzzles]
    assert efforts == sorted(efforts), efforts
    grades = [sum(each >= least for least in (100, 400, 1000)) for each in efforts]
    assert len(set(grades)) == 4, "the drawings should have every grade"
    rows = [row.split() for row in summary.splitlines()[1:]]
    for at, (page, grid, row) in enumerate(zip(pages, puzzles, rows, strict=True)):
        assert page[1]["text"] == f"{language.grades[grades[at]]} · {grid.width} × {grid.height}"
        inks = {ink for line in grid.lines() for ink, _ in grid.clue(line)}
        facts = [at + 1, titles[at], f"{grid.width}x{grid.height}", len(inks), len(grid.known()), efforts[at]]
        assert row == [*map(str, facts), ENGLISH.grades[grades[at]].lower()], (row, facts)


def check_marks(shapes, board, lines):
    """The highlights and their frames are on the lines that the hint names, and the margins count to them."""
    edges = [board.edges_of(line) for line in lines]
    assert [box_of(s) for s in shapes if s.get("fill") == HIGHLIGHT] == edges, f"the highlights aren't on {lines}"
    frames = {box_of(s) for s in shapes if s.get("stroke") == POINTER}
    assert frames == {
        side for left, top, right, bottom in edges
        for side in [(x, top, x, bottom) for x in (left, right)] + [(left, y, right, y) for y in (top, bottom)]
    }
    for each in board.lines():
        number = each[1] + 1
        margin = board.text.get(board.square(each, len(board.along(each))))
        assert margin == (str(number) if number % 5 == 0 else None), f"{each} is numbered {margin}"


def check_room(board, hints_on_page):
    if max(board.width, board.height) <= 50:
        assert board.side >= 300, f"a hint of {board.width} by {board.height} has squares of {board.side / 100} mm"
    else:
        assert hints_on_page == 1, f"a hint of {board.width} by {board.height} shares its page"


def settled_by(clue, squares, known):
    """Returns the position and the ink of each open square that a line settles, without notes."""
    left = narrow(clue, options_for(known, squares))
    return [(at, min(inks)) for at, inks in enumerate(left) if len(inks) == 1 and squares[at] not in known]


def allowed_by(puzzle, line, known):
    """Returns the inks that a line allows for each of its open squares."""
    squares = puzzle.along(line)
    left = narrow(puzzle.clue(line), options_for(known, squares))
    return {square: inks for square, inks in zip(squares, left) if square not in known}


def crossings_on(puzzle, known):
    """Returns the ink of each open square that its row and its column settle between them."""
    allowed = {line: allowed_by(puzzle, line, known) for line in puzzle.lines()}
    assert all(len(inks) > 1 for line in allowed.values() for inks in line.values()), "one line would have done"
    both = {(y, x): allowed["row", y][y, x] & allowed["column", x][y, x] for y, x in puzzle.squares if (y, x) not in known}
    return {square: min(inks) for square, inks in both.items() if len(inks) == 1}


def check_crossing(words, puzzle, lines, known, language):
    """Checks the answer to a hint about a row and a column, and returns the square that it settles."""
    (_, y), (_, x) = lines
    row, in_row, column, in_column, state = re.fullmatch(language.crossing, words).groups()
    assert (int(row), int(column)) == (y + 1, x + 1), words
    for line, inks in zip(lines, (in_row, in_column)):
        assert read_inks(inks, language) == allowed_by(puzzle, line, known)[y, x], words
    crossings = crossings_on(puzzle, known)
    assert (y, x) == min(crossings, key=lambda square: (crossings[square] == BLANK, square))
    assert language.states.get(state, state[-1]) == crossings[y, x], words
    return {(y, x): crossings[y, x]}


def check_exclusions(words, puzzle, line, known, language):
    """Checks the answer to a hint that settles no square, and only rules colors out."""
    assert not crossings_on(puzzle, known), "a row and a column would have done"
    assert not re.sub(language.exclusion, "", words).strip(), words
    said = [
        (puzzle.square(line, at), ink) for places, inks in re.findall(language.exclusion, words)
        for at in read_positions(places) for ink in read_inks(inks, language)
    ]
    palette = {BLANK} | {ink for each in puzzle.lines() for ink, _ in puzzle.clue(each)}
    ruled_out = [(square, ink) for square, inks in allowed_by(puzzle, line, known).items() for ink in palette - inks]
    assert said and sorted(said) == sorted(ruled_out), words


def check_hint(shapes, puzzle, drawing, answer, told, is_first, language):
    board = Grid(shapes)
    check_paint(board, drawing)
    known = board.known()
    assert (board.width, board.height) == (puzzle.width, puzzle.height)
    assert told.items() <= known.items() <= answer.items()
    assert not is_first or known == puzzle.known(), "the first hint shows more than the starters"

    words = [shape for shape in shapes if shape.get("text-anchor") == "start"]
    check_apart([box_around(words), box_around([shape for shape in shapes[:-1] if shape not in words]), box_of(shapes[-1])])

    # Only the nudge is the right way up, so that a glance doesn't give the answer away.
    nudge, upside_down = words_in(shapes, is_upside_down=False), words_in(shapes, is_upside_down=True)
    if parts := re.fullmatch(language.crossing_nudge, nudge):
        assert is_first, nudge
        lines, clues = [("row", int(parts[1]) - 1), ("column", int(parts[2]) - 1)], [parts[3], parts[4]]
        found = check_crossing(upside_down, puzzle, lines, known, language)
    else:
        parts = re.fullmatch(language.nudge, nudge.removesuffix(language.question))
        assert parts, nudge
        line = (language.lines[parts[1]], int(parts[2]) - 1)
        lines, clues = [line], [parts[3]]
        if nudge.endswith(language.question):
            assert is_first, nudge
            check_exclusions(upside_down, puzzle, line, known, language)
            found = {}
        else:
            findings = read_findings(upside_down, language)
            assert findings and findings == settled_by(puzzle.clue(line), board.along(line), known)
            found = {board.square(line, at): ink for at, ink in findings}

    for line, clue in zip(lines, clues):
        assert read_clue(clue.split(", ")) == puzzle.clue(line), f"{nudge} But the puzzle has {puzzle.clue(line)}"
    check_marks(shapes, board, lines)
    assert found.items() <= answer.items()
    told.update(known | found)


def split_after(shapes, is_last):
    """Splits the shapes of a page that several puzzles share, without its heading and number."""
    parts, part = [], []
    for shape in shapes[2:-1]:
        part.append(shape)
        if is_last(shape):
            parts, part = parts + [part], []
    assert not part
    check_apart(map(box_around, [shapes[:2], *parts, shapes[-1:]]))
    return parts


def build(*arguments):
    """Returns what the command prints, and the shapes on each page of its book."""
    command = [os.environ["PROGRAM"], *arguments, "--out", "book.html"]
    summary = subprocess.run(command, check=True, capture_output=True, encoding="utf-8").stdout
    with open("book.html", encoding="utf-8") as file:
        return summary, pages_in(file.read())


def check_book(files, language):
    drawings = {name.split(".")[0]: by_square(rows) for name, rows in files.items()}
    summary, (cover, instructions, *pages) = build(*files, "--language", language.tag)
    for page in [cover, instructions, *pages]:
        check_page(page)

    def pages_headed(start):
        return [page for page in pages if page[0]["text"].startswith(start)]

    titles = []
    for page in pages_headed(language.solutions):
        for shapes in split_after(page, lambda shape: shape["tag"] == "text"):
            titles.append(shapes[-1]["text"].removeprefix(f"{len(titles) + 1}. "))
            grid = Grid(shapes)
            assert {s: grid.paint.get(s, WHITE) for s in grid.squares} == drawings[titles[-1]]
    assert sorted(titles) == sorted(drawings)

    numbers = {f"{language.puzzle} {at + 1}": at for at in range(len(titles))}
    assert [page[0]["text"] for page in pages_headed(language.puzzle)] == list(numbers)
    puzzles = [Grid(page) for page in pages_headed(language.puzzle)]
    answers = [check_puzzle(grid, drawings[title]) for grid, title in zip(puzzles, titles, strict=True)]
    check_grades(pages_headed(language.puzzle), puzzles, titles, summary, language)

    told = [grid.known() for grid in puzzles]
    assert sum(map(len, told)) > 20, "the drawings should need starters"

    hinted, places = [], []
    for page in pages_headed(language.hints):
        hints = split_after(page, lambda shape: shape.get("width") == 18000)
        for shapes in hints:
            check_room(Grid(shapes), len(hints))
            at = next(numbers[shape["text"]] for shape in shapes if shape["text"] in numbers)
            hinted.append(at)
            places.append((hinted.count(at), at))
            assert page[0]["text"] == f"{language.hints} {hinted.count(at)}"
            check_hint(shapes, puzzles[at], drawings[titles[at]], answers[at], told[at], hinted.count(at) == 1, language)
    assert places == sorted(places), "the hints aren't in order of stage, and then of puzzle"
    assert all(1 <= hinted.count(at) <= 3 for at in range(len(puzzles)))


def check_title(title):
    """Words that the artist chose fit as the book's title, as her name, and over two solutions side by side."""
    with open("titled.txt", "w", encoding="utf-8") as file:
        file.write(f"title: {title}\n#\n")
    _, (cover, *_, solutions) = build("titled.txt", "titled.txt", f"--title={title}", f"--author={title}")
    check_page(cover)
    check_page(solutions)

    # The book's title is white, so it can't be seen outside its dark panel.
    panel, label = next(pair for pair in zip(cover, cover[1:]) if pair[1]["text"] == title)
    assert width_of(label) <= panel["width"], f"{title} is {width_of(label)} wide, on a panel of {panel['width']}"


def check_long_runs(length):
    """A long run's clue is still right, and stays in its square, with each of the 26 letters."""
    rows = [[color] * length for color in PALETTE]
    with open("stripes.txt", "wb") as file:
        file.write(as_text(rows))
    _, (_, _, puzzle, *_) = build("stripes.txt")
    check_puzzle(Grid(puzzle), by_square(rows))


def check_copies():
    """A drawing is known again in every format, and each warning comes before the table."""
    rng = random.Random(1)
    rows = scatter(rng, 6, 5, 3, 0.6)
    copies = {f"{style}.png": as_png(rng, rows, style, False) for style in ("rgb", "alpha", "deep", "indexed")}
    copies["typed.txt"] = as_text(rows)
    for name, contents in copies.items():
        with open(name, "wb") as file:
            file.write(contents)
    command = [os.environ["PROGRAM"], *copies, "--out", "book.html"]
    printed = subprocess.run(command, check=True, stdout=subprocess.PIPE, stderr=subprocess.STDOUT, text=True).stdout
    copy, pale = "is the same drawing as puzzle 1", "has the ink #fffffe, which is hard to see against its background"
    warnings = [(1, pale)] + [(number, warning) for number in range(2, 6) for warning in (copy, pale)]
    assert printed.startswith("".join(f"nonogram-book: puzzle {number} {text}\n" for number, text in warnings) + "No."), printed


def check_exports():
    """An exported drawing prints as it does when it's drawn square by square, but for its solution's blanks."""
    rng = random.Random(1)
    pale = "#fffffe"
    drawn = [[rng.choice([WHITE, WHITE, pale, "#000000", "#c8102e"]) for _ in range(13)] for _ in range(11)]
    with open("art.txt", "wb") as file:
        file.write(as_text(drawn))
    summary, (_, _, *pages, _) = build("art.txt")

    def unpainted(page):
        return [shape for shape in page if shape["tag"] != "rect"]

    # The pale ink is exported as white. In the alpha style, what's given as white is clear, and so gray behind it.
    for style, sheet, ink in [("rgb", CREAM, WHITE), ("deep", CREAM, WHITE), ("alpha", WHITE, pale)]:
        squares = [[{WHITE: sheet, pale: ink}.get(color, color) for color in row] for row in drawn]
        with open("art.png", "wb") as file:
            file.write(as_png(rng, exported(rng, squares, 10, sheet), style, style == "deep"))
        new_summary, (_, _, *new_pages, solution) = build("art.png", "--background=auto", "--merge=2", "--trim", "--scale=auto")
        assert new_summary == summary
        assert list(map(unpainted, new_pages)) == list(map(unpainted, pages))
        assert Grid(new_pages[0]).paint == {s: color.replace(pale, ink) for s, color in Grid(pages[0]).paint.items()}
        assert not any(shape.get("fill") == CREAM for page in new_pages for shape in page)

        grid = Grid(solution[2:-1])
        blank = "#cfcfcf" if style == "alpha" else sheet
        assert grid.paint == {s: color.replace(sheet, blank) for s, color in by_square(squares).items()}


def build_with_starters(rows, asked):
    """Returns the table's row, the squares that are said to be left out, and the pages after the instructions."""
    with open("art.txt", "wb") as file:
        file.write(as_text(rows))
    starters = [f"--starter=art.txt:{y + 1},{x + 1}" for y, x in asked]
    command = [os.environ["PROGRAM"], "art.txt", *starters, "--out", "book.html"]
    printed = subprocess.run(command, check=True, capture_output=True, encoding="utf-8")
    left_out = [(int(y) - 1, int(x) - 1) for y, x in re.findall(r"at row (\d+), column (\d+), so it's left out", printed.stderr)]
    with open("book.html", encoding="utf-8") as file:
        return printed.stdout.splitlines()[1].split(), left_out, pages_in(file.read())[2:]


def check_cat():
    """The three blank squares that are asked for have a × each, and nothing else is shown."""
    with open(os.path.join(os.path.dirname(__file__), "../examples/kucing.txt"), encoding="utf-8") as file:
        rows = [["#000000" if symbol == "#" else WHITE for symbol in row] for row in file.read().split()[2:]]
    asked = [(4, 14), (12, 13), (13, 12)]
    grid = Grid(build_with_starters(rows, asked)[2][0])
    assert set(grid.known()) == set(asked) and all(grid.text[square] == "×" for square in asked)


def check_asked_starters(seed):
    """Each square that's asked for is printed or warned of, and all else goes by the printed puzzle."""
    rng = random.Random(seed)
    rows = scatter(rng, rng.randint(4, 12), rng.randint(4, 12), rng.randint(1, 3), rng.choice([0.15, 0.3]))
    drawing = by_square(rows)
    asked = rng.sample(list(drawing), rng.choice([1, 3, 10, len(drawing)]))
    row, left_out, (puzzle, *hints, _) = build_with_starters(rows, asked)
    grid = Grid(puzzle)
    answer, starters = check_puzzle(grid, drawing), grid.known()
    assert left_out == [square for square in asked if square not in starters]
    for added in starters.keys() - asked:
        others = {square: answer[square] for square in [*asked, *starters] if square != added}
        assert len(solve(grid, others)) < len(drawing), f"{added} isn't needed, given those that were asked for"

    assert row[4:6] == [str(len(starters)), str(effort(grid, starters))], row
    assert hints
    for stage, page in enumerate(hints):
        check_hint(page[2:-1], grid, drawing, answer, starters, stage == 0, ENGLISH)


def main():
    check_cat()
    for seed in range(60):
        check_asked_starters(seed)
    check_copies()
    check_exports()
    for title in ["NONOGRAM NUSANTARA", *(character * 40 for character in CHARACTERS.strip())]:
        check_title(title)
    for length in (10, 100):
        check_long_runs(length)

    files = save_drawings()
    for language in (ENGLISH, INDONESIAN):
        check_book(files, language)


main()
