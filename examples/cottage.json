{
  "sketch": {
    "rooms": [
      {"name": "Living room", "outline": {"floor": 0, "left": 0, "top": 0, "right": 11, "bottom": 8}},
      {"name": "Kitchen", "outline": {"floor": 0, "left": 11, "top": 0, "right": 21, "bottom": 8}},
      {"name": "Hall", "outline": {"floor": 0, "left": 0, "top": 8, "right": 21, "bottom": 11}},
      {"name": "Bedroom", "outline": {"floor": 0, "left": 0, "top": 11, "right": 9, "bottom": 17}},
      {"name": "Bath", "outline": {"floor": 0, "left": 9, "top": 11, "right": 14, "bottom": 17}},
      {"name": "Study", "outline": {"floor": 0, "left": 14, "top": 11, "right": 21, "bottom": 17}},
      {"name": "Cellar", "outline": {"floor": -1, "left": 11, "top": 4, "right": 21, "bottom": 11}}
    ],
    "doors": [
      {"x": 11, "y": 5, "floor": 0},
      {"x": 4, "y": 8, "floor": 0},
      {"x": 14, "y": 8, "floor": 0},
      {"x": 6, "y": 11, "floor": 0},
      {"x": 11, "y": 11, "floor": 0},
      {"x": 16, "y": 11, "floor": 0}
    ],
    "stairs": [{"x": 19, "y": 10, "floor": -1}],
    "panel": {"x": 12, "y": 5, "floor": -1},
    "outlets": [
      [0, {"at": {"x": 1, "y": 1, "floor": 0}, "note": ""}],
      [1, {"at": {"x": 6, "y": 1, "floor": 0}, "note": ""}],
      [2, {"at": {"x": 10, "y": 2, "floor": 0}, "note": ""}],
      [3, {"at": {"x": 1, "y": 7, "floor": 0}, "note": "behind the sofa"}],
      [4, {"at": {"x": 12, "y": 1, "floor": 0}, "note": ""}],
      [5, {"at": {"x": 16, "y": 1, "floor": 0}, "note": "by the sink"}],
      [6, {"at": {"x": 20, "y": 3, "floor": 0}, "note": "refrigerator"}],
      [7, {"at": {"x": 20, "y": 7, "floor": 0}, "note": ""}],
      [8, {"at": {"x": 7, "y": 9, "floor": 0}, "note": ""}],
      [9, {"at": {"x": 1, "y": 13, "floor": 0}, "note": ""}],
      [10, {"at": {"x": 2, "y": 16, "floor": 0}, "note": ""}],
      [11, {"at": {"x": 8, "y": 16, "floor": 0}, "note": ""}],
      [12, {"at": {"x": 13, "y": 14, "floor": 0}, "note": ""}],
      [13, {"at": {"x": 15, "y": 16, "floor": 0}, "note": ""}],
      [14, {"at": {"x": 20, "y": 13, "floor": 0}, "note": "desk"}],
      [15, {"at": {"x": 20, "y": 5, "floor": -1}, "note": "washer"}]
    ],
    "next_outlet": 16
  },
  "survey": {"breaker_count": 12}
}
