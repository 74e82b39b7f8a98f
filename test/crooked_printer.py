#!/usr/bin/env python3
"""Plays the office assistant and his crooked printer, knowing nothing but the SVG files.

It prints the test page, measures the crosses, checks those measurements on a corrected test page,
prints labels with them, and checks that all of the ink lands on the right labels. Then it checks that
the test page shows up a printer that changes the page's width.
"""
import cmath
import csv
import json
import math
import os
import pathlib
import random
import re
import subprocess
import xml.etree.ElementTree as xml

EXAMPLES = pathlib.Path(__file__).resolve().parent.parent / "examples"
SVG = "{http://www.w3.org/2000/svg}"
PADDING = 1.0
SMALLEST_SIZE = 6
TOLERANCE = 0.01

# A point is a complex number of millimeters, and a transform (a, b) takes z to a * z + b.


def run(*arguments):
    subprocess.run([os.environ["PROGRAM"], *arguments], check=True, stdout=subprocess.DEVNULL)


def numbers(text):
    return [float(number) for number in re.findall(r"-?[\d.]+", text)]


def inner_transform(element, outer):
    a, b = outer
    for name, arguments in re.findall(r"(\w+)\((.*?)\)", element.get("transform", "")):
        values = numbers(arguments)
        if name == "translate":
            b += a * complex(*values)
        elif name == "rotate":
            a *= cmath.rect(1, math.radians(values[0]))
        else:
            assert name == "scale"
            a *= values[0]
    return a, b


def points_along(path):
    pen = 0j
    for command, arguments in re.findall(r"([a-z])([^a-z]*)", path.get("d")):
        values = numbers(arguments)
        to = [pen + complex(x, y) for x, y in zip(values[::2], values[1::2])]
        if command == "c":
            for t in (0.25, 0.5, 0.75):
                s = 1 - t
                yield s**3 * pen + 3 * s * s * t * to[0] + 3 * s * t * t * to[1] + t**3 * to[2]
        pen = to[-1]
        yield pen


def measure_test_page(sheet_file, printer, height, *options):
    run("test-page", "--sheet", sheet_file, "--out", "test.svg", *options)
    drawing = xml.parse("test.svg").getroot().find(SVG + "g")
    a, b = inner_transform(drawing, printer)
    rules = [numbers(path.get("d")) for path in drawing.findall(SVG + "path")]
    top, bottom = (a * complex(rules[at + 1][0], rules[at][1]) + b for at in (0, 2))
    return ",".join(f"{mm:.3f}" for mm in (top.real, top.imag, bottom.real, height - bottom.imag))


def clearance(sheet, scale, position, ink):
    """How far inside the label at that position the point is."""
    label = sheet["label"]
    width, height = (label.get(side, label.get("diameter")) * scale for side in ("width", "height"))
    row, column = divmod(position, sheet["columns"])
    left = sheet["left_margin"] * scale + column * (width + sheet.get("column_gap", 0) * scale)
    top = sheet["top_margin"] * scale + row * (height + sheet.get("row_gap", 0) * scale)
    offset = ink - complex(left + width / 2, top + height / 2)
    if label["shape"] == "round":
        return width / 2 - abs(offset)
    return min(width / 2 - abs(offset.real), height / 2 - abs(offset.imag))


def check(name, align, lines, chance):
    sheet_file = EXAMPLES / f"{name}.json"
    sheet = json.loads(sheet_file.read_text())
    scale = 25.4 if sheet.get("unit") == "inch" else 1
    per_sheet = sheet["columns"] * sheet["rows"]
    turn = cmath.rect(1, math.radians(chance.uniform(-0.5, 0.5)))
    printer = (turn, complex(chance.uniform(-2, 2), chance.uniform(-2, 2)))
    height = sheet["page"]["height"] * scale
    measured = measure_test_page(sheet_file, printer, height)
    corrected = measure_test_page(sheet_file, printer, height, "--measured", measured)
    assert all(abs(mm - 20) <= TOLERANCE for mm in numbers(corrected)), f"{name}: {corrected}"

    words = "Ågot jy Ễ & Wm. Quayside O’Brien (rear) 12½ Łódź Çç Featherstonehaugh".split()
    texts = [" ".join(chance.choices(words, k=chance.randint(1, 9))) for _ in range(25)]
    records = [(text, chance.randint(0, 3)) for text in texts]
    with open("list.csv", "w", encoding="utf-8", newline="") as file:
        csv.writer(file).writerows([("Text", "Copies"), *records])
    layout = {"lines": lines, "largest_size": 60, "padding_mm": PADDING, "align": align}
    pathlib.Path("layout.json").write_text(json.dumps(layout))
    drawer = [chance.sample(range(per_sheet), per_sheet // 2) for _ in range(2)]
    used = [f"--used={','.join(str(at + 1) for at in gone)}" for gone in drawer]
    run("print", "list.csv", "--layout", "layout.json", "--sheet", sheet_file, "--out", "pages",
        "--replace", "--copies-column", "Copies", "--measured", measured, *used)

    printed = []
    for number, page in enumerate(sorted(pathlib.Path("pages").iterdir())):
        drawing = xml.parse(page).getroot().find(SVG + "g")
        gone = drawer[number] if number < len(drawer) else []
        free = [at for at in range(per_sheet) if at not in gone]
        assert len(drawing) <= len(free), f"{page} has too many labels"
        for label, position in zip(drawing, free):
            for path in label:
                a, b = inner_transform(path, inner_transform(label, inner_transform(drawing, printer)))
                ink = [a * point + b for point in points_along(path)]
                pen_radius = abs(a) * float(path.get("stroke-width", label.get("stroke-width"))) / 2
                gap = min(clearance(sheet, scale, position, point) for point in ink) - pen_radius
                assert gap >= PADDING - TOLERANCE, f"{name} {align}, {page} at {position + 1}: {gap}"
                assert abs(a) * 1000 / 25.4 * 72 >= SMALLEST_SIZE - TOLERANCE
            printed.append(" ".join(title.text for title in label.iter(SVG + "title")))

    whole = " ".join(line if isinstance(line, str) else line["text"] for line in lines)
    assert printed == [whole.format(Text=text) for text, copies in records for _ in range(copies)]


# The first and last lines have the letters whose bold ink comes nearest to the edges of their box.
STYLED = [
    {"text": "Ễ_Ǻ", "bold": True},
    {"text": "{Text}", "size_percent": 57},
    {"text": "jÇ ș_", "size_percent": 31, "bold": True, "wrap": False},
]


for name in ("a4-21", "letter-30", "a4-round-12"):
    for align in ("left", "center", "right"):
        for lines in (["{Text}"], STYLED):
            check(name, align, lines, random.Random(name + align))


def seems_to_keep_width(printer, width):
    """Whether test.svg passes the check of the width that it asks for. It does if it asks for none."""
    drawing = xml.parse("test.svg").getroot().find(SVG + "g")
    text = " ".join(title.text for title in drawing.iter(SVG + "title"))
    asked = re.search(r"A and E should add up to ([\d.]+) mm, within ([\d.]+) mm", text)
    if not asked:
        return True
    a, b = inner_transform(drawing, (1, 0))
    rules = [numbers(path.get("d")) for path in drawing.findall(SVG + "path")]
    left, right = (printer(a * complex(rules[at + 1][0], rules[at][1]) + b) for at in (0, 4))
    return abs(left.real + width - right.real - float(asked[1])) <= float(asked[2])


def check_width(width, height, stretch, chance):
    """The printer also stretches the page from side to side, about any point."""
    turn = cmath.rect(1, math.radians(chance.uniform(-0.5, 0.5)))
    shift = complex(chance.uniform(-2, 2), chance.uniform(-2, 2))
    fixed = chance.uniform(0, width)
    inset = min(20, width / 4, height / 4)

    def printer(point):
        return turn * complex(fixed + (point.real - fixed) * stretch, point.imag) + shift

    sheet = {"page": {"width": width, "height": height}, "label": {"shape": "round", "diameter": 30},
             "columns": 1, "rows": 1, "left_margin": 0, "top_margin": 0}
    pathlib.Path("sheet.json").write_text(json.dumps(sheet))
    run("test-page", "--sheet", "sheet.json", "--out", "test.svg")
    plain_passes = seems_to_keep_width(printer, width)
    top, bottom = (printer(complex(inset, y)) for y in (inset, height - inset))
    measured = ",".join(f"{mm:.3f}" for mm in (top.real, top.imag, bottom.real, height - bottom.imag))
    run("test-page", "--sheet", "sheet.json", "--out", "test.svg", "--measured", measured)
    corrected_passes = seems_to_keep_width(printer, width)

    # How far out the corrected ink is, as near to the right edge as the first cross is to the left.
    a, b = inner_transform(xml.parse("test.svg").getroot().find(SVG + "g"), (1, 0))
    meant = complex(width - inset, height / 2)
    error = abs(printer(a * meant + b) - meant)
    if abs(error - 2) > 2 * TOLERANCE:
        assert plain_passes == corrected_passes == (error < 2), f"{width} mm at {stretch}: {error} mm out"


chance = random.Random("width")
for paper in ((210, 297), (297, 210), (215.9, 279.4), (60, 90)):
    for stretch in (1, 0.97, *(chance.uniform(0.98, 1.02) for _ in range(10)), 1.03):
        check_width(*paper, stretch, chance)
