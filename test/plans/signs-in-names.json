{"band": {"waist_mm": 900, "shoulder_mm": 1400}, "carts": [
  {"name": "Axle kit – line 3", "shelves_mm": [300, 1400], "parts": [
    {"name": "Bolt M8×40", "grams": 40, "shelf": 1, "pick": 1},
    {"name": "Disc Ø320 ±0.1", "grams": 7200, "shelf": 1, "pick": 2},
    {"name": "Stoßdämpfer", "grams": 5001, "shelf": 1, "pick": 3},
    {"name": "Pipe 1½″", "grams": 5000, "shelf": 1, "pick": 4},
    {"name": "Cable 2.5 mm²", "grams": 9000, "shelf": 2, "pick": 5},
    {"name": "Elbow 45°", "grams": 300, "shelf": 2, "pick": 6}]},
  {"name": "Spare", "shelves_mm": [1401], "parts": []}]}
