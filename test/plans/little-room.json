{"band": {"waist_mm": 900, "shoulder_mm": 1400}, "carts": [
  {"name": "A", "shelves_mm": [300, 1000, 1300],
    "max_grams": [20000, 15000, 10000], "max_parts": [2, 2, 2], "parts": [
    {"name": "Disc", "grams": 7000, "shelf": 1, "pick": 2},
    {"name": "Strut", "grams": 8001, "shelf": 1, "pick": 3},
    {"name": "Hub", "grams": 6000, "shelf": 1, "pick": 1},
    {"name": "Knuckle", "grams": 8000, "shelf": 2, "pick": 4},
    {"name": "Pads", "grams": 4000, "shelf": 3, "pick": 5}]}]}
