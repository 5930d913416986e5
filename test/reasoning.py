"""A solver for read_back.py, which shares nothing with the program's.

An ink is a letter, or # in a puzzle of one color. A clue is a tuple of (ink, length).
"""
import functools
import string

BLANK = "."
ANYTHING = frozenset(BLANK + "#" + string.ascii_uppercase)


def options_for(known, squares):
    return tuple(frozenset(known.get(square, ANYTHING)) for square in squares)


@functools.cache
def narrow(clue, options):
    """Returns the inks that each square has in some way of filling in the line."""
    left = [set() for _ in options]

    @functools.cache
    def can_finish(at, runs_done):
        """Tries a blank here, and the next run, and notes the squares of each that leads to an end."""
        if at == len(options):
            return runs_done == len(clue)
        pieces = [(BLANK, runs_done)]
        if runs_done < len(clue):
            ink, length = clue[runs_done]
            needs_gap = runs_done + 1 < len(clue) and clue[runs_done + 1][0] == ink
            pieces.append((ink * length + BLANK * needs_gap, runs_done + 1))
        has_way = False
        for piece, done in pieces:
            end = at + len(piece)
            if end <= len(options) and all(map(frozenset.__contains__, options[at:end], piece)) and can_finish(end, done):
                has_way = True
                for inks, ink in zip(left[at:end], piece):
                    inks.add(ink)
        return has_way

    assert can_finish(0, 0), f"{clue} doesn't fit its line"
    return tuple(map(frozenset, left))


def solve(grid, known):
    """Returns the squares that reasoning on single lines settles."""
    board = dict(zip(grid.squares, options_for(known, grid.squares)))
    lines = [(grid.clue(line), grid.along(line)) for line in grid.lines()]
    while True:
        before = dict(board)
        for clue, squares in lines:
            board.update(zip(squares, narrow(clue, tuple(board[square] for square in squares))))
        if board == before:
            return {square: min(left) for square, left in board.items() if len(left) == 1}


def effort(grid, known):
    """Works out a puzzle's effort by the rule in NOTES.md."""
    def room_to_spare(line):
        clue = grid.clue(line)
        gaps = sum(left[0] == right[0] for left, right in zip(clue, clue[1:]))
        return len(grid.along(line)) - sum(length for _, length in clue) - gaps

    board = dict(zip(grid.squares, options_for(known, grid.squares)))
    this_round, total = sorted(grid.lines(), key=room_to_spare), 0
    while this_round:
        unfinished = [line for line in grid.lines() if any(len(board[square]) > 1 for square in grid.along(line))]
        total += sum(len(grid.clue(line)) for line in unfinished)
        next_round = []
        while this_round:
            line = this_round.pop(0)
            squares = grid.along(line)
            for at, inks in enumerate(narrow(grid.clue(line), tuple(board[square] for square in squares))):
                crossing = ("column" if line[0] == "row" else "row", at)
                if inks != board[squares[at]] and crossing not in this_round + next_round:
                    next_round.append(crossing)
                board[squares[at]] = inks
        this_round = next_round
    return total
