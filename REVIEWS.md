# Reviews

## 2027-01-07, at 455095f

One bug, of speed. No panic, wrong count, wrong number or label on a used position was found, apart
from the gaps listed below.

### Bug: flush-left text of several sizes takes minutes on round labels

jar.csv has the two lines `Preserve` and `Green Tomato Chutney`, and jar.json is:

    {"lines": ["{Preserve}",
      {"text": "Made by hand at Hedgerow Farm, Stratford-upon-Avon", "size_percent": 80},
      {"text": "Ingredients: green tomatoes, apples, onions, sugar, cider vinegar, raisins, ginger, mustard seed, garlic, chilli, salt", "size_percent": 40},
      {"text": "Contains mustard and sulphites", "size_percent": 65},
      {"text": "Keep in the fridge once it is open, and eat within six weeks", "size_percent": 30},
      {"text": "Jar {#copy} of {#copies}", "size_percent": 70}],
     "largest_size": 36, "smallest_size": 5, "size_step": 0.1, "align": "left"}

    tmp/main print jar.csv --layout jar.json --sheet examples/a4-round-12.json --copies 500 --out pages

**Right:** 42 pages in a few seconds. It's an ordinary jar label of 46 words, and the same run with
centered text takes 1.5 s.

**Seen:** the 42 pages, with every label at 13.9 pt, after 168 s with nothing on the screen.

| Change to that run | Time |
|-|-|
| `"align": "center"` | 1.5 s |
| `"size_step": 0.5` | 23 s |
| `500` in place of `{#copy}` | 0.6 s |
| The same, but as 500 records with one label each | 181 s |

So a long list is as slow as a numbered record. The shares matter: of 3,000 random choices of shares,
sizes and diameter for this text, half took 0.01 s a label or less, and a tenth took 0.06 to 0.6 s.
More text is worse. About 600 words on a 117 mm label took 4 s a label, against 0.04 s when centered.

### For the owner to decide

Each of these was tried, and ends with exit code 0 and no warning. Most follow a written rule.

1. **A ditto mark above an inch mark loses a record.** The rows `Name,Size`, `Bob,"` and `Cy,14"` give
   one label, "Bob" over "Cy,14". In a list of one column, two neighboring ditto marks both vanish.
   README.md says that some stray quotes get through. Should more be refused?
2. **A slip inside the limits prints on a used position.** With `--measured 28,20,28,20 --used 1` on
   examples/a4-21.json, position 2's text begins 3 mm inside position 1. You accepted this earlier.
3. **`test-page --out list.csv` writes over the list.** Only the sheet's own file is protected, while
   `print` writes over nothing. Should it refuse a file that it didn't write?
4. **A numbered line hides a blank record.** With `{Room}` alone, the row `,3` is reported as blank.
   Add `Box {#copy} of {#copies}`, and it gets three labels with no room on them.
5. **A column of counts named `#copies` can print "Box 1 of".** With `--copies-column '#copies'
   --copies 2`, an empty cell gets two labels, but the field means the empty cell, as the ticket says.
6. **`--replace` can remove work.** It removes a page to which text was added by hand at the end. It
   also removes the earlier pages when the new run has no labels to print.
7. **`--replace` leaves the other kind of page.** Old previews stay beside new pages, and old pages
   beside new previews, so someone who prints the whole folder gets both.
8. **Runs of no-break spaces don't become one,** though runs of other spaces do. Three fields joined by
   no-break spaces leave a double gap when the middle one is empty.

### What was tried

- 2,500 random runs (18,701 labels) against a separate model of the text, numbers and positions, with
  odd spaces, line breaks, kept fields, columns named `#copy`, three separators and used sheets. All
  matched, but for one list that was refused for ditto marks.
- 1,200 random sheets with labels from 0.001 mm to 10 m, through both commands, half with `--measured`.
- About 70 odd lists, layouts and options: markup and braces in cells, control characters, byte-order
  marks, a list cut short, repeated JSON keys, and badly written counts and positions.
- The folder: two runs at once, a killed run and a restart, links, a pipe and a cut-off page under a
  page's name, a folder of pages inside it, and a page given as the list.
- 100,000 numbered labels (6.5 s), 16,000 columns, a cell of 200,000 words, and 9,991 allowed sizes.
- The lettering in both weights, a preview and the test page, by eye in Chromium. An A4 page and a
  Letter page each print there as one PDF page of the right size. No physical printer was tried.

## 2027-01-07, at c77101f

A second review of the same code, which looked where the first didn't. **No new bug was found.**

### The bug above is still there, and isn't confined to round labels

It also slows flush-right text, and upright rectangles with very round corners, where flush left is
the default. These are 50 copies of the same jar.csv and jar.json, with only `align` changed:

| Label | `align` | Time | Centered |
|-|-|-|-|
| examples/a4-round-12.json | `"left"` | 15 s | 0.1 s |
| examples/a4-round-12.json | `"right"` | 14 s | 0.1 s |
| 50 mm wide and 90 tall, with corners of radius 25 | left out | 13 s | 0.2 s |
| 60 mm wide and 90 tall, with corners of radius 20 | left out | 1.6 s | 0.1 s |

With corners of 10 mm or less it was quick.

### For the owner to decide

Each of these was tried. The numbers run on from the list above, and only 12 and 14 give a message.

9. **A printer that narrows the page is taken for one that shifts it.** Both crosses are by the left
   edge, so the width is never measured. A simulated printer that narrows A4 to 97% about its middle
   gives `--measured 22.55,20,22.55,20`, and the corrected test page then reads 20.1, 20, 20.1, 20.
   But on examples/a4-21.json, position 3's text begins 1.4 mm off its label, and it was on the label
   with no correction. Should the test page have a mark by the right edge?
10. **The wrong column of counts can fill the disk.** The limit of 1,000,000 is for each record, and a
    run has none. With 200 records and `--copies-column Zip`, where the codes are about 90000, it set
    out to write 600,000 pages, or some 17 GB. I stopped it at 10 s and 5,365 pages, with nothing yet on
    the screen. Should a very large total be refused?
11. **A quote that isn't closed can hide records.** This is 1 without a ditto mark. The rows
    `Name,Note`, `Ann,"see Bob`, `Bob,Ely`, `Cy,shelf 14"` and `Di,York`, with the layout `{Name}`, give
    labels for Ann and Di alone, and exit code 0. No label looks wrong, since Note isn't printed.
12. **`--replace` removes the old pages before it saves a new one.** When the first save failed, on a
    limit to the size of files, the folder's three pages were gone and it was empty. The message says
    only that the pages weren't all saved.
13. **A comma stays beside an empty field.** `{Town}, {County}` prints "Ely," or ", Kent", since only a
    line whose fields are all empty is closed up.
14. **If standard output is on a full disk, `print` exits with 101,** which README.md doesn't list.
    `test-page` gives 3.

### What was tried

- 12,000 random records against a separate model that tries every way of breaking the lines, on round,
  square-cornered and rounded labels, with each alignment, shares, bold, kept fields and unwrapped
  lines. The sizes, the breaks and the 501 reports all matched, but for one record within the program's
  rounding of the edge. The strokes, read back from the SVG, were always inside the padding.
- Every Unicode character, in a cell. Each is drawn, reported, or tidied as NOTES.md says, and no
  control character reaches a message raw. The 446 accented letters were looked at in both weights. In
  bold, two accents on one capital, as in Ế, run together.
- 1,200 simulated crooked printers on eight sizes of paper, upright and sideways. Exact readings put
  the ink within 0.01 mm. Readings to the nearest half millimeter left up to 0.5 mm on A4, 1 mm on A4
  sideways, and 2.3 mm on paper of 89 by 36 mm.
- The time for 24,000 random layouts. Only flush text on very round shapes took over 1.3 s a label.
  Also 200,000 records (14 s), 1,000,000 numbered labels (36 s and 182 MB), a layout of 20,000 lines,
  a word of 20 MB and a cell of 300,000 lines.
- Options given twice (the last wins), input from pipes, file names that aren't UTF-8, a locked folder
  (it waits), `test-page --out` on a hard or soft link to the sheet, JSON values of the wrong kind, and
  the row that's reported after blank rows and cells of several lines.
- Three test pages, by eye in Chromium. The instructions hide the middle positions' numbers. No
  physical printer was tried.
