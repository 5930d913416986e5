"""Checks the puzzles, hints and solutions that pages.py reads, by solving them with reasoning.py."""
import re
import string

from artwork import WHITE
from legibility import box_around, box_of, check_apart, check_page
from pages import ENGLISH, HIGHLIGHT, POINTER, Grid, read_clue, read_findings, read_inks, read_positions, words_in
from reasoning import BLANK, effort, narrow, options_for, solve


def by_square(rows):
    return {(y, x): color for y, row in enumerate(rows) for x, color in enumerate(row)}


def inks_of(drawing):
    """Returns the letter of each color. They're lettered in the order that they first appear."""
    colors = [color for color in dict.fromkeys(drawing.values()) if color != WHITE]
    return {WHITE: BLANK, **dict(zip(colors, string.ascii_uppercase if len(colors) > 1 else "#"))}


def check_paint(grid, drawing):
    """Each lettered square or clue has its letter's color, and a lone color is printed in black."""
    colors = {ink: color for color, ink in inks_of(drawing).items()} | {"#": "#000000"}
    lettered = {square: text[-1] for square, text in grid.text.items() if text[-1].isupper()}
    for square, ink in (grid.known() | lettered).items():
        paint = grid.paint.get(square, WHITE).replace(HIGHLIGHT, WHITE)
        assert paint == colors[ink], f"{square} is {paint}, but says {ink}"


def check_puzzle(grid, drawing):
    check_paint(grid, drawing)
    starters, inks = grid.known(), inks_of(drawing)
    answer = solve(grid, starters)
    assert answer == {square: inks[color] for square, color in drawing.items()}
    for starter in starters:
        others = {square: ink for square, ink in starters.items() if square != starter}
        assert len(solve(grid, others)) < len(drawing), f"{starter} isn't needed"
    return answer


def check_grades(pages, puzzles, titles, summary, language):
    """The order, the printed grades and the command's table all follow from the printed puzzles."""
    efforts = [effort(grid, grid.known()) for grid in puzzles]
    assert efforts == sorted(efforts), efforts
    grades = [sum(each >= least for least in (100, 400, 1000)) for each in efforts]
    rows = [row.split() for row in summary.splitlines()[1:]]
    for at, (page, grid, row) in enumerate(zip(pages, puzzles, rows, strict=True)):
        assert page[1]["text"] == f"{language.grades[grades[at]]} · {grid.width} × {grid.height}"
        inks = {ink for line in grid.lines() for ink, _ in grid.clue(line)}
        facts = [at + 1, titles[at], f"{grid.width}x{grid.height}", len(inks), len(grid.known()), efforts[at]]
        assert row == [*map(str, facts), ENGLISH.grades[grades[at]].lower()], (row, facts)


def check_marks(shapes, board, lines):
    """The highlights and their frames are on the lines that the hint names, and the margins count to them."""
    edges = [board.edges_of(line) for line in lines]
    assert [box_of(s) for s in shapes if s.get("fill") == HIGHLIGHT] == edges, f"the highlights aren't on {lines}"
    frames = {box_of(s) for s in shapes if s.get("stroke") == POINTER}
    assert frames == {
        side for left, top, right, bottom in edges
        for side in [(x, top, x, bottom) for x in (left, right)] + [(left, y, right, y) for y in (top, bottom)]
    }
    for each in board.lines():
        number = each[1] + 1
        margin = board.text.get(board.square(each, len(board.along(each))))
        assert margin == (str(number) if number % 5 == 0 else None), f"{each} is numbered {margin}"


def check_room(board, hints_on_page):
    if max(board.width, board.height) <= 50:
        assert board.side >= 300, f"a hint of {board.width} by {board.height} has squares of {board.side / 100} mm"
    else:
        assert hints_on_page == 1, f"a hint of {board.width} by {board.height} shares its page"


def settled_by(clue, squares, known):
    """Returns the position and the ink of each open square that a line settles, without notes."""
    left = narrow(clue, options_for(known, squares))
    return [(at, min(inks)) for at, inks in enumerate(left) if len(inks) == 1 and squares[at] not in known]


def allowed_by(puzzle, line, known):
    """Returns the inks that a line allows for each of its open squares."""
    squares = puzzle.along(line)
    left = narrow(puzzle.clue(line), options_for(known, squares))
    return {square: inks for square, inks in zip(squares, left) if square not in known}


def crossings_on(puzzle, known):
    """Returns the ink of each open square that its row and its column settle between them."""
    allowed = {line: allowed_by(puzzle, line, known) for line in puzzle.lines()}
    assert all(len(inks) > 1 for line in allowed.values() for inks in line.values()), "one line would have done"
    both = {(y, x): allowed["row", y][y, x] & allowed["column", x][y, x] for y, x in puzzle.squares if (y, x) not in known}
    return {square: min(inks) for square, inks in both.items() if len(inks) == 1}


def check_crossing(words, puzzle, lines, known, language):
    """Checks the answer to a hint about a row and a column, and returns the square that it settles."""
    (_, y), (_, x) = lines
    row, in_row, column, in_column, state = re.fullmatch(language.crossing, words).groups()
    assert (int(row), int(column)) == (y + 1, x + 1), words
    for line, inks in zip(lines, (in_row, in_column)):
        assert read_inks(inks, language) == allowed_by(puzzle, line, known)[y, x], words
    crossings = crossings_on(puzzle, known)
    assert (y, x) == min(crossings, key=lambda square: (crossings[square] == BLANK, square))
    assert language.states.get(state, state[-1]) == crossings[y, x], words
    return {(y, x): crossings[y, x]}


def check_exclusions(words, puzzle, line, known, language):
    """Checks the answer to a hint that settles no square, and only rules colors out."""
    assert not crossings_on(puzzle, known), "a row and a column would have done"
    assert not re.sub(language.exclusion, "", words).strip(), words
    said = [
        (puzzle.square(line, at), ink) for places, inks in re.findall(language.exclusion, words)
        for at in read_positions(places) for ink in read_inks(inks, language)
    ]
    palette = {BLANK} | {ink for each in puzzle.lines() for ink, _ in puzzle.clue(each)}
    ruled_out = [(square, ink) for square, inks in allowed_by(puzzle, line, known).items() for ink in palette - inks]
    assert said and sorted(said) == sorted(ruled_out), words


def check_hint(shapes, puzzle, drawing, answer, told, is_first, language):
    board = Grid(shapes)
    check_paint(board, drawing)
    known = board.known()
    assert (board.width, board.height) == (puzzle.width, puzzle.height)
    assert told.items() <= known.items() <= answer.items()
    assert not is_first or known == puzzle.known(), "the first hint shows more than the starters"

    words = [shape for shape in shapes if shape.get("text-anchor") == "start"]
    check_apart([box_around(words), box_around([shape for shape in shapes[:-1] if shape not in words]), box_of(shapes[-1])])

    # Only the nudge is the right way up, so that a glance doesn't give the answer away.
    nudge, upside_down = words_in(shapes, is_upside_down=False), words_in(shapes, is_upside_down=True)
    if parts := re.fullmatch(language.crossing_nudge, nudge):
        assert is_first, nudge
        lines, clues = [("row", int(parts[1]) - 1), ("column", int(parts[2]) - 1)], [parts[3], parts[4]]
        found = check_crossing(upside_down, puzzle, lines, known, language)
    else:
        parts = re.fullmatch(language.nudge, nudge.removesuffix(language.question))
        assert parts, nudge
        line = (language.lines[parts[1]], int(parts[2]) - 1)
        lines, clues = [line], [parts[3]]
        if nudge.endswith(language.question):
            assert is_first, nudge
            check_exclusions(upside_down, puzzle, line, known, language)
            found = {}
        else:
            findings = read_findings(upside_down, language)
            assert findings and findings == settled_by(puzzle.clue(line), board.along(line), known)
            found = {board.square(line, at): ink for at, ink in findings}

    for line, clue in zip(lines, clues):
        assert read_clue(clue.split(", ")) == puzzle.clue(line), f"{nudge} But the puzzle has {puzzle.clue(line)}"
    check_marks(shapes, board, lines)
    assert found.items() <= answer.items()
    told.update(known | found)


def split_after(shapes, is_last):
    """Splits the shapes of a page that several puzzles share, without its heading and number."""
    parts, part = [], []
    for shape in shapes[2:-1]:
        part.append(shape)
        if is_last(shape):
            parts, part = parts + [part], []
    assert not part
    check_apart(map(box_around, [shapes[:2], *parts, shapes[-1:]]))
    return parts


def check_book(book, summary, rows_by_file, language):
    """Checks every page, and the command's table, against the files' pixels. Returns the puzzles' grids."""
    drawings = {name.split(".")[0]: by_square(rows) for name, rows in rows_by_file.items()}
    pages = book[2:]
    for page in book:
        check_page(page)

    def pages_headed(start):
        return [page for page in pages if page[0]["text"].startswith(start)]

    titles = []
    for page in pages_headed(language.solutions):
        for shapes in split_after(page, lambda shape: shape["tag"] == "text"):
            titles.append(shapes[-1]["text"].removeprefix(f"{len(titles) + 1}. "))
            grid = Grid(shapes)
            assert {s: grid.paint.get(s, WHITE) for s in grid.squares} == drawings[titles[-1]]
    assert sorted(titles) == sorted(drawings)

    numbers = {f"{language.puzzle} {at + 1}": at for at in range(len(titles))}
    assert [page[0]["text"] for page in pages_headed(language.puzzle)] == list(numbers)
    puzzles = [Grid(page) for page in pages_headed(language.puzzle)]
    answers = [check_puzzle(grid, drawings[title]) for grid, title in zip(puzzles, titles, strict=True)]
    check_grades(pages_headed(language.puzzle), puzzles, titles, summary, language)

    told = [grid.known() for grid in puzzles]
    hinted, places = [], []
    for page in pages_headed(language.hints):
        hints = split_after(page, lambda shape: shape.get("width") == 18000)
        for shapes in hints:
            check_room(Grid(shapes), len(hints))
            at = next(numbers[shape["text"]] for shape in shapes if shape["text"] in numbers)
            hinted.append(at)
            places.append((hinted.count(at), at))
            assert page[0]["text"] == f"{language.hints} {hinted.count(at)}"
            check_hint(shapes, puzzles[at], drawings[titles[at]], answers[at], told[at], hinted.count(at) == 1, language)
    assert places == sorted(places), "the hints aren't in order of stage, and then of puzzle"
    assert all(1 <= hinted.count(at) <= 3 for at in range(len(puzzles)))
    return puzzles
