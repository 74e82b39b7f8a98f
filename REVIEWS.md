# Reviews

## 2027-01-07, at 455095f

One bug, of speed. No panic, wrong count, wrong number or label on a used position was found, apart
from the gaps listed below.

### Bug: flush-left text of several sizes takes minutes on round labels

jar.csv has the two lines `Preserve` and `Green Tomato Chutney`, and jar.json is:

    {"lines": ["{Preserve}",
      {"text": "Made by hand at Hedgerow Farm, Stratford-upon-Avon", "size_percent": 80},
      {"text": "Ingredients: green tomatoes, apples, onions, sugar, cider vinegar, raisins, ginger, mustard seed, garlic, chilli, salt", "size_percent": 40},
      {"text": "Contains mustard and sulphites", "size_percent": 65},
      {"text": "Keep in the fridge once it is open, and eat within six weeks", "size_percent": 30},
      {"text": "Jar {#copy} of {#copies}", "size_percent": 70}],
     "largest_size": 36, "smallest_size": 5, "size_step": 0.1, "align": "left"}

    tmp/main print jar.csv --layout jar.json --sheet examples/a4-round-12.json --copies 500 --out pages

**Right:** 42 pages in a few seconds. It's an ordinary jar label of 46 words, and the same run with
centered text takes 1.5 s.

**Seen:** the 42 pages, with every label at 13.9 pt, after 168 s with nothing on the screen.

| Change to that run | Time |
|-|-|
| `"align": "center"` | 1.5 s |
| `"size_step": 0.5` | 23 s |
| `500` in place of `{#copy}` | 0.6 s |
| The same, but as 500 records with one label each | 181 s |

So a long list is as slow as a numbered record. The shares matter: of 3,000 random choices of shares,
sizes and diameter for this text, half took 0.01 s a label or less, and a tenth took 0.06 to 0.6 s.
More text is worse. About 600 words on a 117 mm label took 4 s a label, against 0.04 s when centered.

### For the owner to decide

Each of these was tried, and ends with exit code 0 and no warning. Most follow a written rule.

1. **A ditto mark above an inch mark loses a record.** The rows `Name,Size`, `Bob,"` and `Cy,14"` give
   one label, "Bob" over "Cy,14". In a list of one column, two neighboring ditto marks both vanish.
   README.md says that some stray quotes get through. Should more be refused?
2. **A slip inside the limits prints on a used position.** With `--measured 28,20,28,20 --used 1` on
   examples/a4-21.json, position 2's text begins 3 mm inside position 1. You accepted this earlier.
3. **`test-page --out list.csv` writes over the list.** Only the sheet's own file is protected, while
   `print` writes over nothing. Should it refuse a file that it didn't write?
4. **A numbered line hides a blank record.** With `{Room}` alone, the row `,3` is reported as blank.
   Add `Box {#copy} of {#copies}`, and it gets three labels with no room on them.
5. **A column of counts named `#copies` can print "Box 1 of".** With `--copies-column '#copies'
   --copies 2`, an empty cell gets two labels, but the field means the empty cell, as the ticket says.
6. **`--replace` can remove work.** It removes a page to which text was added by hand at the end. It
   also removes the earlier pages when the new run has no labels to print.
7. **`--replace` leaves the other kind of page.** Old previews stay beside new pages, and old pages
   beside new previews, so someone who prints the whole folder gets both.
8. **Runs of no-break spaces don't become one,** though runs of other spaces do. Three fields joined by
   no-break spaces leave a double gap when the middle one is empty.

### What was tried

- 2,500 random runs (18,701 labels) against a separate model of the text, numbers and positions, with
  odd spaces, line breaks, kept fields, columns named `#copy`, three separators and used sheets. All
  matched, but for one list that was refused for ditto marks.
- 1,200 random sheets with labels from 0.001 mm to 10 m, through both commands, half with `--measured`.
- About 70 odd lists, layouts and options: markup and braces in cells, control characters, byte-order
  marks, a list cut short, repeated JSON keys, and badly written counts and positions.
- The folder: two runs at once, a killed run and a restart, links, a pipe and a cut-off page under a
  page's name, a folder of pages inside it, and a page given as the list.
- 100,000 numbered labels (6.5 s), 16,000 columns, a cell of 200,000 words, and 9,991 allowed sizes.
- The lettering in both weights, a preview and the test page, by eye in Chromium. An A4 page and a
  Letter page each print there as one PDF page of the right size. No physical printer was tried.
