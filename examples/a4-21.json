{
  "page": { "width": 210, "height": 297 },
  "label": { "shape": "rectangle", "width": 63.5, "height": 38.1, "corner_radius": 2 },
  "columns": 3,
  "rows": 7,
  "left_margin": 7.25,
  "top_margin": 15.15,
  "column_gap": 2.5
}
