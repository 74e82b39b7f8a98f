{
  "lines": [
    { "text": "{Preserve}", "bold": true },
    { "text": "{Note}", "size_percent": 55 },
    { "text": "Made {Made}", "size_percent": 40, "wrap": false }
  ],
  "largest_size": 18,
  "smallest_size": 8,
  "padding_mm": 3
}
