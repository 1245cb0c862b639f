{
  "thickness": 0.4,
  "panels": [
    {"name": "base", "outline": [[0, 0], [50, 0], [50, 80], [0, 80]]},
    {"name": "wall", "outline": [[50, 0], [70, 0], [70, 80], [50, 80]]},
    {"name": "top", "outline": [[70, 0], [110, 0], [110, 80], [70, 80]]},
    {"name": "prop", "outline": [[110, 0], [133, 0], [133, 80], [110, 80]]},
    {"name": "foot", "outline": [[133, 0], [143, 0], [143, 80], [133, 80]]}
  ],
  "creases": [
    {"between": ["base", "wall"], "angle": 90, "direction": "mountain"},
    {"between": ["wall", "top"], "angle": 90, "direction": "mountain"},
    {"between": ["top", "prop"], "angle": 90, "direction": "mountain"},
    {"between": ["prop", "foot"], "angle": 90, "direction": "mountain"}
  ],
  "tabs": [
    {"panel": "foot", "glue_side": "print", "target": "base", "target_side": "reverse",
      "max_gap": 0.2, "min_overlap": 0.9}
  ]
}
