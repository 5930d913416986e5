"""Reads a book's pages as a reader would, from nothing but their shapes: grids, clues and hints' words."""
import dataclasses
import html
import itertools
import re

from artwork import WHITE
from font import width_of
from legibility import box_of
from reasoning import BLANK

HIGHLIGHT, POINTER = "#fff0a0", "#c81e1e"


@dataclasses.dataclass
class Language:
    """The words that a reader has to understand. Those of the hints are patterns."""
    tag: str
    puzzle: str
    hints: str
    solutions: str
    grades: list
    nudge: str
    lines: dict
    finding: str
    states: dict
    either: str
    crossing_nudge: str
    crossing: str
    question: str
    exclusion: str


ENGLISH = Language(
    tag="en", puzzle="Puzzle", hints="Hints, stage", solutions="Solutions",
    grades=["Easy", "Medium", "Hard", "Expert"],
    nudge=r"Puzzle \d+ Look at (\w+) (\d+)\. Its clue is ([\dA-Z, ]+)\.",
    lines={"row": "row", "column": "column"},
    finding=r"Squares? ([\d–, ]+) (?:is|are) (?:(blank|filled)|color ([A-Z]))\.",
    states={"blank": BLANK, "filled": "#"},
    either="or",
    crossing_nudge=r"Puzzle \d+ Look at row (\d+) and column (\d+)\. The row's clue is (.+)\. The column's clue is (.+)\.",
    crossing=r"Where they cross, row (\d+) allows (.+)\. Column (\d+) allows (.+)\. So that square is (blank|color [A-Z])\.",
    question=" Which colors does it rule out?",
    exclusion=r"Squares? ([\d–, ]+) can't be ([^.]+)\.",
)

INDONESIAN = Language(
    tag="id", puzzle="Teka-teki", hints="Petunjuk tahap", solutions="Kunci jawaban",
    grades=["Mudah", "Sedang", "Sulit", "Sangat sulit"],
    nudge=r"Teka-teki \d+ Perhatikan (\w+) (\d+)\. Angkanya ([\dA-Z, ]+)\.",
    lines={"baris": "row", "kolom": "column"},
    finding=r"Kotak ([\d–, ]+) (?:(kosong|terisi)|berwarna ([A-Z]))\.",
    states={"kosong": BLANK, "terisi": "#"},
    either="atau",
    crossing_nudge=r"Teka-teki \d+ Perhatikan baris (\d+) dan kolom (\d+)\. Angka barisnya (.+)\. Angka kolomnya (.+)\.",
    crossing=r"Di persilangannya, baris (\d+) memungkinkan (.+)\. Kolom (\d+) memungkinkan (.+)\. "
             r"Jadi, kotak itu (kosong|berwarna [A-Z])\.",
    question=" Warna apa yang tidak mungkin?",
    exclusion=r"Kotak ([\d–, ]+) tidak mungkin ([^.]+)\.",
)


def shapes_on(page):
    pattern = r'(<g transform="rotate\(180 [^>]*>)?<(rect|line|text) ([^>]*)>([^<\n]*)'
    return [
        {"tag": tag, "text": html.unescape(text), "is_upside_down": bool(turn), **{
            name: int(value) if value.isdigit() else value
            for name, value in re.findall(r'([\w-]+)="([^"]*)"', attributes)
        }}
        for turn, tag, attributes, text in re.findall(pattern, page)
    ]


def pages_in(book):
    return [shapes_on(page) for page in book.split("<svg")[1:]]


def words_in(shapes, is_upside_down):
    """Reads the lines of text that are one way up, from the top as a reader would hold them."""
    labels = [s for s in shapes if s.get("text-anchor") == "start" and s["is_upside_down"] == is_upside_down]
    return " ".join(s["text"] for s in sorted(labels, key=lambda s: s["y"], reverse=is_upside_down))


def read_clue(numbers):
    """Reads numbers such as 3 or 2B as (ink, length), where # is the only ink of its puzzle."""
    if numbers == ["0"]:
        return ()
    runs = [re.fullmatch(r"([1-9]\d*)([A-Z]?)", number).groups() for number in numbers]
    return tuple((letter or "#", int(length)) for length, letter in runs)


class Grid:
    """The grid that some shapes draw. Clues are in squares at negative positions."""

    def __init__(self, shapes):
        rules = [s for s in shapes if s["tag"] == "line" and s["stroke"] != POINTER]
        self.xs = sorted({s["x1"] for s in rules if s["x1"] == s["x2"]})
        self.ys = sorted({s["y1"] for s in rules if s["y1"] == s["y2"]})
        self.side, self.width, self.height = self.xs[1] - self.xs[0], len(self.xs) - 1, len(self.ys) - 1
        assert all(far - near == self.side for edges in (self.xs, self.ys) for near, far in zip(edges, edges[1:]))
        for rule in rules:
            axis, edges = ("y", self.ys) if rule["x1"] == rule["x2"] else ("x", self.xs)
            assert rule[axis + "1"] <= edges[0] and rule[axis + "2"] == edges[-1], f"{rule} stops short"

        self.squares = list(itertools.product(range(self.height), range(self.width)))
        self.paint, self.text = {}, {}
        for shape in shapes:
            if shape.get("text-anchor") == "middle":
                assert not shape["is_upside_down"]
                _, top, _, bottom = box_of(shape)
                square = self.square_at(shape["x"], (top + bottom) // 2)
                assert shape["fill"] != self.paint.get(square, WHITE), f"{shape} can't be seen"
                assert square not in self.paint or width_of(shape) <= self.side, f"{shape} is wider than its square"
                self.text[square] = shape["text"]
            elif shape["tag"] == "rect":
                self.cover(shape)

    def square_at(self, x, y):
        return ((y - self.ys[0]) // self.side, (x - self.xs[0]) // self.side)

    def cover(self, rect):
        """Paints over whatever was in the squares under a rectangle."""
        top, left = self.square_at(rect["x"], rect["y"])
        bottom, right = self.square_at(rect["x"] + rect["width"] - 1, rect["y"] + rect["height"] - 1)
        for square in itertools.product(range(top, bottom + 1), range(left, right + 1)):
            self.paint[square] = rect["fill"]
            self.text.pop(square, None)

    def edges_of(self, line):
        """Returns the left, top, right and bottom of a row or a column."""
        (top, left), (bottom, right) = self.along(line)[0], self.along(line)[-1]
        return self.xs[left], self.ys[top], self.xs[right + 1], self.ys[bottom + 1]

    def lines(self):
        return [("row", y) for y in range(self.height)] + [("column", x) for x in range(self.width)]

    def square(self, line, at):
        return (line[1], at) if line[0] == "row" else (at, line[1])

    def along(self, line):
        return [self.square(line, at) for at in range(self.width if line[0] == "row" else self.height)]

    def clue(self, line):
        numbers = []
        while text := self.text.get(self.square(line, -1 - len(numbers))):
            numbers.insert(0, text)
        assert numbers, f"{line} has no clue"
        return read_clue(numbers)

    def known(self):
        return {
            square: self.text.get(square, "#").replace("×", BLANK)
            for square in self.squares if square in self.text or self.paint.get(square, HIGHLIGHT) != HIGHLIGHT
        }


def read_positions(places):
    return [at for first, last in re.findall(r"(\d+)–?(\d*)", places) for at in range(int(first) - 1, int(last or first))]


def read_findings(words, language):
    """Returns the color that a hint's answer gives to each position in its line."""
    assert not re.sub(language.finding, "", words).strip(), words
    found = []
    for places, state, letter in re.findall(language.finding, words):
        found += [(at, letter or language.states[state]) for at in read_positions(places)]
    return sorted(found)


def read_inks(words, language):
    """Reads words such as "A, C or blank"."""
    return {language.states.get(name, name) for name in re.split(f", | {language.either} ", words)}
