{
  "thickness": 0.4,
  "panels": [
    {"name": "front", "outline": [[0, 0], [50, 0], [50, 80], [0, 80]]},
    {"name": "right", "outline": [[50, 0], [70, 0], [70, 80], [50, 80]]},
    {"name": "back", "outline": [[70, 0], [120, 0], [120, 80], [70, 80]]},
    {"name": "left", "outline": [[120, 0], [140, 0], [140, 80], [120, 80]]},
    {"name": "flap", "outline": [[140, 0], [150, 0], [150, 80], [140, 80]]}
  ],
  "creases": [
    {"between": ["front", "right"], "angle": 90, "direction": "mountain"},
    {"between": ["right", "back"], "angle": 90, "direction": "mountain"},
    {"between": ["back", "left"], "angle": 90, "direction": "mountain"},
    {"between": ["left", "flap"], "angle": 90, "direction": "mountain"}
  ],
  "tabs": [
    {"panel": "flap", "glue_side": "print", "target": "front", "target_side": "reverse",
      "max_gap": 0.2, "min_overlap": 0.9}
  ]
}
