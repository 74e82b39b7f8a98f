{
  "lines": ["{Preserve}", "{Note}", "Made {Made}"],
  "largest_size": 18,
  "smallest_size": 8,
  "padding_mm": 3
}
