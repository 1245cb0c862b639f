{
  "thickness": 0.4,
  "panels": [
    {"name": "front", "outline": [[0, 0], [60, 0], [60, 100], [0, 100]],
      "holes": [[[15, 40], [45, 40], [45, 80], [15, 80]]]},
    {"name": "right", "outline": [[60, 0], [100, 0], [100, 100], [60, 100]]},
    {"name": "back", "outline": [[100, 0], [160, 0], [160, 100], [100, 100]]},
    {"name": "left", "outline": [[160, 0], [200, 0], [200, 100], [160, 100]]},
    {"name": "seam", "outline": [[200, 0], [212, 4], [212, 96], [200, 100]]},
    {"name": "lid", "outline": [[100, 100], [160, 100], [160, 140], [100, 140]]},
    {"name": "tuck", "outline": [[100, 140], [160, 140], [155, 155], [105, 155]]},
    {"name": "right dust", "outline": [[60, 100], [100, 100], [97, 120], [66, 120]]},
    {"name": "left dust", "outline": [[160, 100], [200, 100], [194, 120], [163, 120]]},
    {"name": "floor", "outline": [[0, 0], [60, 0], [60, -40], [0, -40]]},
    {"name": "floor flap", "outline": [[100, 0], [160, 0], [160, -30], [100, -30]]}
  ],
  "creases": [
    {"between": ["front", "right"], "angle": 90, "direction": "mountain"},
    {"between": ["right", "back"], "angle": 90, "direction": "mountain"},
    {"between": ["back", "left"], "angle": 90, "direction": "mountain"},
    {"between": ["left", "seam"], "angle": 90, "direction": "mountain"},
    {"between": ["back", "lid"], "angle": 90, "direction": "mountain"},
    {"between": ["lid", "tuck"], "angle": 90, "direction": "mountain"},
    {"between": ["right", "right dust"], "angle": 90, "direction": "mountain"},
    {"between": ["left", "left dust"], "angle": 90, "direction": "mountain"},
    {"between": ["front", "floor"], "angle": 90, "direction": "mountain"},
    {"between": ["back", "floor flap"], "angle": 90, "direction": "mountain"}
  ],
  "tabs": [
    {"panel": "seam", "glue_side": "print", "target": "front", "target_side": "reverse",
      "max_gap": 0.2, "min_overlap": 0.9},
    {"panel": "floor flap", "glue_side": "print", "target": "floor", "target_side": "reverse",
      "max_gap": 0.2, "min_overlap": 0.9}
  ]
}
