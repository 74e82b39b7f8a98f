{
  "lines": [
    { "text": "{Name}", "bold": true },
    { "text": "{Company}", "size_percent": 80 },
    "{Street}",
    "{Town} {Postcode}"
  ],
  "keep_together": ["Postcode"],
  "largest_size": 13,
  "smallest_size": 7,
  "padding_mm": 3
}
