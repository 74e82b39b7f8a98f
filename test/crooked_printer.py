#!/usr/bin/env python3
"""Plays the office assistant and his crooked printer, knowing nothing but the SVG files.

It prints the test page, measures the crosses, checks those measurements on a corrected test page,
prints labels with them, and checks that all of the ink lands on the right labels. Then it checks that
the test page shows up a printer that changes the page's width.
"""
import cmath
import collections
import csv
import json
import math
import os
import pathlib
import random
import re
import subprocess
import xml.etree.ElementTree as xml

EXAMPLES = pathlib.Path(__file__).resolve().parent.parent / "examples"
SVG = "{http://www.w3.org/2000/svg}"
PADDING = 1.0
SMALLEST_SIZE = 6
TOLERANCE = 0.01

# The first and last lines have the letters whose bold ink comes nearest to the edges of their box.
STYLED = [
    {"text": "Ễ_Ǻ", "bold": True},
    {"text": "{Text}", "size_percent": 57},
    {"text": "jÇ ș_", "size_percent": 31, "bold": True, "wrap": False},
]

# A point is a complex number of millimeters. An SVG transform (a, b) takes z to a * z + b, and a
# printer is a function from a point of the page to where its ink lands.
Readings = collections.namedtuple("Readings", "a b c d e")


def crooked_printer(chance, stretch=1, width=None):
    """It turns and shifts the page. Given the width, it also stretches it sideways about any point."""
    turn = cmath.rect(1, math.radians(chance.uniform(-0.5, 0.5)))
    shift = complex(chance.uniform(-2, 2), chance.uniform(-2, 2))
    fixed = chance.uniform(0, width) if width else 0
    return lambda point: turn * complex(fixed + (point.real - fixed) * stretch, point.imag) + shift


def run(*arguments):
    subprocess.run([os.environ["PROGRAM"], *arguments], check=True, stdout=subprocess.DEVNULL)


def numbers(text):
    return [float(number) for number in re.findall(r"-?[\d.]+", text)]


def transform_of(*elements):
    """The transform of the last of the elements, each of which is inside the one before."""
    a, b = 1, 0
    steps = " ".join(element.get("transform", "") for element in elements)
    for name, arguments in re.findall(r"(\w+)\((.*?)\)", steps):
        values = numbers(arguments)
        if name == "translate":
            b += a * complex(*values)
        elif name == "rotate":
            a *= cmath.rect(1, math.radians(values[0]))
        else:
            assert name == "scale"
            a *= values[0]
    return a, b


def points_along(path):
    pen = 0j
    for command, arguments in re.findall(r"([a-z])([^a-z]*)", path.get("d")):
        values = numbers(arguments)
        to = [pen + complex(x, y) for x, y in zip(values[::2], values[1::2])]
        if command == "c":
            for t in (0.25, 0.5, 0.75):
                s = 1 - t
                yield s**3 * pen + 3 * s * s * t * to[0] + 3 * s * t * t * to[1] + t**3 * to[2]
        pen = to[-1]
        yield pen


def read_drawing(page):
    return xml.parse(page).getroot().find(SVG + "g")


def text_of(element):
    return " ".join(title.text for title in element.iter(SVG + "title"))


def draw_test_page(sheet_file, *options):
    run("test-page", "--sheet", sheet_file, "--out", "test.svg", *options)
    return read_drawing("test.svg")


def find_crosses(drawing):
    """Where a level rule crosses an upright one, from left to right and then from top to bottom."""
    rules = [numbers(path.get("d")) for path in drawing.findall(SVG + "path")]
    level = [(y, sorted([x, to_x])) for x, y, to_x, to_y in rules if y == to_y]
    upright = [(x, sorted([y, to_y])) for x, y, to_x, to_y in rules if x == to_x]
    crosses = [(x, y) for y, (left, right) in level for x, (top, bottom) in upright
               if left < x < right and top < y < bottom]
    return [complex(x, y) for x, y in sorted(crosses)]


def measure(drawing, printer, width, height):
    """Prints the test page, and measures from its crosses to the edges of the paper."""
    a, b = transform_of(drawing)
    top, bottom, right = (printer(a * cross + b) for cross in find_crosses(drawing))
    return Readings(top.real, top.imag, bottom.real, height - bottom.imag, width - right.real)


def measured_option(readings):
    return f"--measured={readings.a:.3f},{readings.b:.3f},{readings.c:.3f},{readings.d:.3f}"


def passes_width_check(drawing, printer, width, height):
    asked = re.search(r"A and E should add up to ([\d.]+) mm, within ([\d.]+) mm", text_of(drawing))
    assert asked, "the test page doesn't say how to check the width"
    total, leeway = (float(mm) for mm in asked.groups())
    readings = measure(drawing, printer, width, height)
    return abs(readings.a + readings.e - total) <= leeway


def clearance(sheet, scale, position, ink):
    """How far inside the label at that position the point is."""
    label = sheet["label"]
    width, height = (label.get(side, label.get("diameter")) * scale for side in ("width", "height"))
    row, column = divmod(position, sheet["columns"])
    left = sheet["left_margin"] * scale + column * (width + sheet.get("column_gap", 0) * scale)
    top = sheet["top_margin"] * scale + row * (height + sheet.get("row_gap", 0) * scale)
    offset = ink - complex(left + width / 2, top + height / 2)
    if label["shape"] == "round":
        return width / 2 - abs(offset)
    return min(width / 2 - abs(offset.real), height / 2 - abs(offset.imag))


def check_labels(name, align, lines, chance):
    """Once the printer is corrected, all of the ink lands inside the right labels' padding."""
    sheet_file = EXAMPLES / f"{name}.json"
    sheet = json.loads(sheet_file.read_text())
    scale = 25.4 if sheet.get("unit") == "inch" else 1
    per_sheet = sheet["columns"] * sheet["rows"]
    width, height = (sheet["page"][side] * scale for side in ("width", "height"))
    printer = crooked_printer(chance)
    measured = measured_option(measure(draw_test_page(sheet_file), printer, width, height))
    corrected = measure(draw_test_page(sheet_file, measured), printer, width, height)
    assert all(abs(mm - 20) <= TOLERANCE for mm in corrected), f"{name}: {corrected}"

    words = "Ågot jy Ễ & Wm. Quayside O’Brien (rear) 12½ Łódź Çç Featherstonehaugh".split()
    texts = [" ".join(chance.choices(words, k=chance.randint(1, 9))) for _ in range(25)]
    records = [(text, chance.randint(0, 3)) for text in texts]
    with open("list.csv", "w", encoding="utf-8", newline="") as file:
        csv.writer(file).writerows([("Text", "Copies"), *records])
    layout = {"lines": lines, "largest_size": 60, "padding_mm": PADDING, "align": align}
    pathlib.Path("layout.json").write_text(json.dumps(layout))
    drawer = [chance.sample(range(per_sheet), per_sheet // 2) for _ in range(2)]
    used = [f"--used={','.join(str(at + 1) for at in gone)}" for gone in drawer]
    run("print", "list.csv", "--layout", "layout.json", "--sheet", sheet_file, "--out", "pages",
        "--replace", "--copies-column", "Copies", measured, *used)

    printed = []
    for number, page in enumerate(sorted(pathlib.Path("pages").iterdir())):
        drawing = read_drawing(page)
        gone = drawer[number] if number < len(drawer) else []
        free = [at for at in range(per_sheet) if at not in gone]
        assert len(drawing) <= len(free), f"{page} has too many labels"
        for label, position in zip(drawing, free):
            for path in label:
                a, b = transform_of(drawing, label, path)
                ink = [printer(a * point + b) for point in points_along(path)]
                pen_radius = abs(a) * float(path.get("stroke-width", label.get("stroke-width"))) / 2
                gap = min(clearance(sheet, scale, position, point) for point in ink) - pen_radius
                assert gap >= PADDING - TOLERANCE, f"{name} {align}, {page} at {position + 1}: {gap}"
                assert abs(a) * 1000 / 25.4 * 72 >= SMALLEST_SIZE - TOLERANCE
            printed.append(text_of(label))

    whole = " ".join(line if isinstance(line, str) else line["text"] for line in lines)
    assert printed == [whole.format(Text=text) for text, copies in records for _ in range(copies)]


def check_width(width, height, stretch, chance):
    """Either test page fails its check of the width just when corrected ink is over 2 mm out."""
    printer = crooked_printer(chance, stretch, width)
    sheet = {"page": {"width": width, "height": height}, "label": {"shape": "round", "diameter": 30},
             "columns": 1, "rows": 1, "left_margin": 0, "top_margin": 0}
    pathlib.Path("sheet.json").write_text(json.dumps(sheet))
    plain = draw_test_page("sheet.json")
    corrected = draw_test_page("sheet.json", measured_option(measure(plain, printer, width, height)))
    verdicts = [passes_width_check(page, printer, width, height) for page in (plain, corrected)]

    # How far out the corrected ink is, as near to the right edge as the first cross is to the left.
    a, b = transform_of(corrected)
    inset = min(20, width / 4, height / 4)
    meant = complex(width - inset, height / 2)
    error = abs(printer(a * meant + b) - meant)
    if abs(error - 2) > 2 * TOLERANCE:
        assert verdicts == [error < 2] * 2, f"{width} mm at {stretch}: {error} mm out"


def main():
    for name in ("a4-21", "letter-30", "a4-round-12"):
        for align in ("left", "center", "right"):
            for lines in (["{Text}"], STYLED):
                check_labels(name, align, lines, random.Random(name + align))

    chance = random.Random("width")
    for paper in ((210, 297), (297, 210), (215.9, 279.4), (60, 90)):
        for stretch in (1, 0.97, *(chance.uniform(0.98, 1.02) for _ in range(10)), 1.03):
            check_width(*paper, stretch, chance)


main()
