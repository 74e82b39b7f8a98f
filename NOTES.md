# Notes

## Open questions about the spec
- **When one record won't fit, should the others still be printed?** The spec says that it's
  reported, and also that every record gets its labels. A sheet can't be printed twice, so for now
  every such record is reported and no page is written. `--skip-problems` prints the rest.
- **Is `Attn: {Contact}` an empty line when there's no contact?** For now it is: a line whose fields
  are all empty is closed up, along with its fixed words.

## Rules that must always hold
1. Each record gets exactly the number of labels that I asked for, in the order of my list.
2. Nothing is printed where a label has been peeled off, and no label that's left is passed over.
3. The text stays inside its label, whether that's rectangular or round.
4. The text is at the largest size that I allowed and that fits.
5. No text is cut short or changed without my being told. A record that can't be printed whole is
   reported.
6. An empty line leaves no gap.
7. Once I've given my measurements of the test page, my crooked printer puts the text on the labels.
