{
  "lines": ["{Name}", "{Company}", "{Street}", "{Town} {Postcode}"],
  "largest_size": 13,
  "smallest_size": 7,
  "padding_mm": 3
}
