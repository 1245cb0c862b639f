{
  "thickness": 0.4,
  "tabs": [
    {"panel": "seam", "glue_side": "print", "target": "front", "target_side": "reverse",
      "max_gap": 0.2, "min_overlap": 0.9},
    {"panel": "floor flap", "glue_side": "print", "target": "floor", "target_side": "reverse",
      "max_gap": 0.2, "min_overlap": 0.9}
  ]
}
