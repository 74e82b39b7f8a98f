{
  "page": { "width": 210, "height": 297 },
  "label": { "shape": "round", "diameter": 60 },
  "columns": 3,
  "rows": 4,
  "left_margin": 10,
  "top_margin": 21,
  "column_gap": 5,
  "row_gap": 5
}
