#!/usr/bin/env python3
"""Reads the built program's mask with another PNG decoder, and checks it against the report."""
import math
import os
import struct
import subprocess
import zlib

FONT = os.path.join(os.path.dirname(__file__), "..", "examples", "sample.ttf")
TITLE = "BIG OLD BOATS ROLL HOME"
HOLES = {"B": 2, "O": 1, "D": 1, "A": 1, "R": 1}

# An ellipse with a round hole, at 6 pixels for each unit, with a margin of 2 units.
SHAPE = """<svg viewBox="0 0 100 120">
  <path fill-rule="evenodd" d="M0 60a50 60 0 0 0 100 0a50 60 0 0 0-100 0z
                               M8 60a2 2 0 0 0 4 0a2 2 0 0 0-4 0z"/></svg>"""
SCALE = 6


def read_png(path):
    data, at, chunks = open(path, "rb").read(), 8, {}
    while at < len(data):
        (size,) = struct.unpack_from(">I", data, at)
        chunk = data[at + 4 : at + 8 + size]
        assert struct.unpack_from(">I", data, at + 8 + size) == (zlib.crc32(chunk),)
        chunks[chunk[:4]] = chunks.get(chunk[:4], b"") + chunk[4:]
        at += size + 12
    width, height = struct.unpack_from(">II", chunks[b"IHDR"])
    raw = zlib.decompress(chunks[b"IDAT"])
    assert len(raw) == (width + 1) * height
    return [raw[y * (width + 1) + 1 : (y + 1) * (width + 1)] for y in range(height)]


SIDES = [(-1, 0), (1, 0), (0, -1), (0, 1)]
CORNERS = [(-1, -1), (1, -1), (-1, 1), (1, 1)]


def pieces(pixels, steps=SIDES):
    """Splits a set of pixels into its connected pieces."""
    left, found = set(pixels), []
    while left:
        piece = [left.pop()]
        for x, y in piece:
            for near in {(x + dx, y + dy) for dx, dy in steps} & left:
                left.remove(near)
                piece.append(near)
        found.append(set(piece))
    return found


def count_holes(piece):
    xs, ys = [x for x, _ in piece], [y for _, y in piece]
    box = {(x, y) for x in range(min(xs) - 1, max(xs) + 2) for y in range(min(ys) - 1, max(ys) + 2)}
    return sum(len(gap) > 4 for gap in pieces(box - piece)) - 1


def shortest_chord(ink, x, y):
    """A stroke is at least this wide. At its tip, a chord can cut the corner and come out shorter."""

    def reach(dx, dy):
        steps = 0
        while (int(x + dx * steps / 10), int(y + dy * steps / 10)) in ink:
            steps += 1
        return steps / 10

    turns = [(math.cos(math.radians(a)), math.sin(math.radians(a))) for a in range(0, 180, 5)]
    return min(reach(dx, dy) + reach(-dx, -dy) for dx, dy in turns)


def widest_disk(ink, x, y):
    """A stroke is at most this wide. Where it joins another, a disk nearby can come out wider."""
    around = [(int(x) + i, int(y) + j) for i in range(-20, 21) for j in range(-20, 21)]
    paper = [pixel for pixel in around if pixel not in ink]
    centers = [pixel for pixel in around if pixel in ink and math.dist(pixel, (x, y)) <= 7]
    return max(2 * min(math.dist(center, pixel) for pixel in paper) - 0.5 for center in centers)


def check(options, least_ink):
    command = [os.environ["PROGRAM"], TITLE, "-f", FONT, "-s", "shape.svg", "-o", "mask.png"]
    command += ["--width", "60", "--dpi", "254", "--margin", "1.2", *options]
    report = subprocess.run(command, check=True, capture_output=True, text=True).stdout.split("\n\n")
    rows = read_png("mask.png")
    assert (len(rows[0]), len(rows)) == (100 * SCALE, 120 * SCALE)

    # No ink is outside the silhouette or in its margin, and plenty is inside.
    inked = [(x, y) for y, row in enumerate(rows) for x, value in enumerate(row) if value]
    for x, y in inked:
        u, v = (x + 0.5) / SCALE, (y + 0.5) / SCALE
        assert math.hypot((u - 50) / 48, (v - 60) / 58) <= 1 and math.hypot(u - 10, v - 60) >= 4
    assert len(inked) > least_ink * math.pi * 48 * 58 * SCALE**2

    # The lines spell the title, and the mask has a piece for each letter, with its holes.
    lines = [row.split(None, 2)[2] for row in report[1].splitlines()[1:]]
    assert " ".join(lines) == TITLE
    ink = {(x, y) for x, y in inked if rows[y][x] >= 128}
    letters = pieces(ink, SIDES + CORNERS)  # A sharp tip's last pixel may only touch at a corner.
    letters.sort(key=lambda piece: sum(y for _, y in piece) / len(piece))
    assert len(letters) == len(TITLE.replace(" ", ""))
    for line in lines:
        spelling = line.replace(" ", "")
        found, letters = letters[: len(spelling)], letters[len(spelling) :]
        found.sort(key=lambda piece: sum(x for x, _ in piece) / len(piece))
        assert [count_holes(piece) for piece in found] == [HOLES.get(c, 0) for c in spelling], line

    # Each stroke in the report is there in the mask, with that width. A millimeter is 10 pixels.
    strokes = [row.split() for row in report[2].splitlines()[2:]]
    assert len(strokes) == 5
    for mm, _, _, letter, _, x, y in strokes:
        at = (float(x) * 10, float(y) * 10)
        width = float(mm) * 10
        assert shortest_chord(ink, *at) - 1.5 <= width <= widest_disk(ink, *at) + 1.5, letter


with open("shape.svg", "w") as file:
    file.write(SHAPE)
check([], least_ink=0.4)
check(["--tracking", "200"], least_ink=0.3)
