# Notes

## Open questions about the spec
None.

## Rules that must always hold
1. Each record gets exactly the number of labels that I asked for, in the order of my list.
2. A label's number is its place among its record's labels, however they fall on the sheets.
3. Nothing is printed where a label has been peeled off, and no label that's left is passed over.
4. The ink stays inside its label's padding, whether that's rectangular or round, with any mix of
   settings.
5. The label has the largest size that I allowed and that fits, and no line is below my smallest size.
6. Closing up aside, no text is cut short or changed without my being told, and what I keep together is
   never split. The label shrinks, or the record is reported.
7. An empty line leaves no gap, and an empty field leaves no stray join.
8. Once I've given my measurements of the test page, my crooked printer puts the text on the labels.
   If it changes the page's width, which can't be corrected, the test page shows that.
   Measurements outside README.md's limits never reach a page, and those inside them correct every
   page, whatever the other options.
9. No command removes or writes over a file that the program didn't write.
10. A run writes and removes nothing if it's refused for its list, its layout or its measurements, or
    if it asks for more than 1,000,000 labels.

## Other rules
These are the ones that neither SPEC.md nor README.md gives.

### The list
- It's strict CSV, so a quote in an unquoted cell, as in `Ann "Nan" Lee`, refuses it. So does a lone CR
  outside quotes.
- Its separator is the one with which the header has the most of the columns that the run asks for. Of
  those, it's the one that makes the most columns, and then the comma. A layout with `{#copy}` or
  `{#copies}` asks for that column too, though it can do without.
- In the rule on ditto marks, a line break is anything that starts a new line on a label, such as a
  vertical tab. Any other white space is a space, except a tab in a list that's separated by tabs.
  A row that isn't valid CSV is refused for that, before its cells are looked at.
- Column names match whatever their case. A name that two columns share can't be used.
- A row with nothing in it isn't a record.

### Counts and numbers
- A count is a whole number up to 1,000,000. A larger one in a cell is a bad count, so it isn't part of
  the run's total.
- A run that's refused for its total reports none of its records' own problems.
- A record that gets 0 labels doesn't have to fit.
- Each numbered label has the largest size that fits its own text, so box 10 may be smaller than
  box 9. If any of a record's labels can't be printed, none is, and the record is reported once, for
  the first of those.
- `keep_together` may name `#copy` and `#copies`, like any field. `--copies-column` always names a
  column.

### A label's text
- A line that's closed up, such as `Attn: {Contact}`, takes its fixed words with it. A line with no
  fields, such as `AIR MAIL`, stays even if all of the record's printed fields are empty.
- A join's spaces are U+0020 alone, so a comma and a tab or a no-break space is other fixed text. Its
  line is the layout's, which a line break in the layout ends and one in a cell doesn't.
- Runs of spaces become one, though no-break spaces inside a word all stay. Invisible characters such
  as a soft hyphen are dropped.
- Lines break only at spaces, and never at a hyphen or a no-break space. Whatever touches a
  `keep_together` cell with no space between, as a bracket may, stays with it.
- Text that can't be broken counts as one word in a report, which quotes all of it.

### Fitting
- The allowed sizes step down from the largest, and always include the smallest.
- Of the ways that fit at the chosen size, the one with the fewest lines is taken, then the one with
  the most words on the first line, then on the second, and so on.
- A bold letter is wider by as much as its pen is, and a space isn't. The tips of the tallest accents
  and the lowest tails are pulled in a little, so that bold ink stays in its band.
- 500 jar labels of some 50 words in six sizes take at most 10 seconds, flush left or right, on a round
  label or one with round ends, whether they're one numbered record or 500 records.

### Measurements
- A page counts as scaled if the left crosses are more than 1% (and 1 mm) too near or too far apart.
- On paper with a side under 80 mm, the crosses are a quarter of that side from the edges.
- Numbers are checked against generous ranges, to catch slips: up to 10 meters for a length, 1,000 rows
  or columns, and sizes from 1 to 1,000 points in tenths.
- A sheet's lengths and the test page's readings may have six decimal places, and are rounded down to
  a micrometer. The two limits on readings are checked on the numbers as typed. The padding may have
  three places.

### Files
- A sheet that has no labels left still gets a page, a blank one, so that pages and sheets stay in step.
- A page that was edited only below its opening lines is still removed by `--replace`.
- A file that can't be read is left alone, with exit code 3.
- `/dev/stdout`, `/dev/stderr` and `/dev/fd/N` count as devices, even when the shell has sent them to a
  file. A link of your own to one of them counts as whatever is at its far end.
- If saving fails partway, the pages that were saved stay in the folder, and the run says so.
