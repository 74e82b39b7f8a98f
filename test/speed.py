#!/usr/bin/env python3
"""Times the fitting of text of several sizes on round shapes, by the processor time that it takes."""
import json
import os
import pathlib
import random
import re
import resource
import subprocess

JAR = [
    {"text": "{Preserve}"},
    {"text": "Made by hand at Hedgerow Farm, Stratford-upon-Avon", "size_percent": 80},
    {"text": "Ingredients: green tomatoes, apples, onions, sugar, cider vinegar, raisins, ginger, "
             "mustard seed, garlic, chilli, salt", "size_percent": 40},
    {"text": "Contains mustard and sulphites", "size_percent": 65},
    {"text": "Keep in the fridge once it is open, and eat within six weeks", "size_percent": 30},
    {"text": "Jar {#copy} of {#copies}", "size_percent": 70},
]
ROUND = {"shape": "round", "diameter": 60}
UPRIGHT = {"shape": "rectangle", "width": 50, "height": 90, "corner_radius": 25}


def print_within(seconds, lines, align, label, records, copies):
    """Returns the size of each label that was printed, in points."""
    layout = {"lines": lines, "align": align, "largest_size": 36, "smallest_size": 5, "size_step": 0.1}
    sheet = {"page": {"width": 500, "height": 500}, "label": label, "columns": 4, "rows": 4,
             "left_margin": 0, "top_margin": 0}
    pathlib.Path("layout.json").write_text(json.dumps(layout))
    pathlib.Path("sheet.json").write_text(json.dumps(sheet))
    pathlib.Path("list.csv").write_text("Preserve\n" + "Green Tomato Chutney\n" * records)
    done = subprocess.run(
        [os.environ["PROGRAM"], "print", "list.csv", "--layout", "layout.json", "--sheet", "sheet.json",
         "--out", "pages", "--replace", "--copies", str(copies)],
        stdout=subprocess.DEVNULL,
        preexec_fn=lambda: resource.setrlimit(resource.RLIMIT_CPU, (seconds, seconds)),
    )
    assert done.returncode >= 0, f"stopped after {seconds} s: {label} {layout}"
    assert done.returncode == 0

    pages = "".join(page.read_text() for page in pathlib.Path("pages").iterdir())
    scales = re.findall(r"<g transform='[^']* scale\((.*?)\)", pages)
    assert len(scales) == records * copies
    return [round(float(scale) * 72_000 / 25.4, 1) for scale in scales]


assert set(print_within(10, JAR, "left", ROUND, records=1, copies=120)) == {13.9}
for label in (ROUND, UPRIGHT):
    for align in ("left", "right"):
        print_within(10, JAR, align, label, records=1, copies=500)
        print_within(10, JAR, align, label, records=500, copies=1)

# Whatever the words, their shares and the shape, a flush label takes under a tenth of a second. The
# slowest of these when centered takes half of that, so those get longer, to allow for a busy machine.
chance = random.Random(1)
words = " ".join(line["text"] for line in JAR).split()
for _ in range(100):
    texts = chance.choice([
        [line["text"] for line in JAR],
        [" ".join(chance.choices(words, k=chance.randint(1, 12))) for _ in range(chance.randint(2, 7))],
    ])
    lines = [{"text": text, "size_percent": chance.randint(10, 100)} for text in texts]
    width, height = chance.randint(50, 100), chance.randint(50, 120)
    radius = min(width, height) // chance.choice([2, 3, 10])
    label = chance.choice([
        {"shape": "round", "diameter": width},
        {"shape": "rectangle", "width": width, "height": height, "corner_radius": radius},
    ])
    for align, seconds in (("left", 1), ("right", 1), ("center", 4)):
        print_within(seconds, lines, align, label, records=10, copies=1)
