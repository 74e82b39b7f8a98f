{
  "unit": "inch",
  "page": { "width": 8.5, "height": 11 },
  "label": { "shape": "rectangle", "width": 2.625, "height": 1, "corner_radius": 0.0625 },
  "columns": 3,
  "rows": 10,
  "left_margin": 0.1875,
  "top_margin": 0.5,
  "column_gap": 0.125
}
