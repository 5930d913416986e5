"""Checks for read_back.py that nothing on a page is printed over something else, or off the paper.

A box is (left, top, right, bottom), in hundredths of a millimeter.
"""
import bisect

from font import width_of

PRINTABLE = (1000, 1000, 20000, 28900)


def box_of(shape):
    if shape["tag"] == "rect":
        return shape["x"], shape["y"], shape["x"] + shape["width"], shape["y"] + shape["height"]
    if shape["tag"] == "line":
        return shape["x1"], shape["y1"], shape["x2"], shape["y2"]

    # A digit is 0.72 of the font's size high. A text's y is its baseline.
    size, width = shape["font-size"], width_of(shape)
    before = {"start": 0, "middle": width // 2, "end": width}[shape["text-anchor"]]
    left = shape["x"] - (width - before if shape["is_upside_down"] else before)
    return left, shape["y"] - size * 72 // 100, left + width, shape["y"]


def box_around(shapes):
    lefts, tops, rights, bottoms = zip(*map(box_of, shapes))
    return min(lefts), min(tops), max(rights), max(bottoms)


def is_inside(box, outer):
    return outer[0] <= box[0] and outer[1] <= box[1] and box[2] <= outer[2] and box[3] <= outer[3]


def check_apart(boxes):
    boxes = sorted(boxes, key=lambda box: box[1])
    tops = [box[1] for box in boxes]
    for at, box in enumerate(boxes):
        for later in boxes[at + 1:bisect.bisect_left(tops, box[3])]:
            assert later[2] <= box[0] or box[2] <= later[0], f"{box} overlaps {later}"


def check_page(shapes):
    assert is_inside(box_around(shapes), PRINTABLE), f"the page that begins with {shapes[0]} runs off the paper"
    texts = [shape for shape in shapes if shape["tag"] == "text"]
    assert all(text["font-size"] > 0 for text in texts)
    check_apart(map(box_of, texts))
