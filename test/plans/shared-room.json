{"band": {"waist_mm": 900, "shoulder_mm": 1400},
 "carts": [
  {"name": "A", "shelves_mm": [300, 1000, 1300, 1600], "max_grams": [30000, 16000, 12000, 10000],
   "parts": [
    {"name": "Hub", "grams": 6000, "shelf": 1, "pick": 1},
    {"name": "Disc", "grams": 7000, "shelf": 1, "pick": 2},
    {"name": "Strut", "grams": 9000, "shelf": 1, "pick": 3},
    {"name": "Drum", "grams": 5001, "shelf": 4, "pick": 4},
    {"name": "Pads", "grams": 1000, "shelf": 2, "pick": 5}]},
  {"name": "B", "shelves_mm": [300, 1000, 1300, 1600],
   "parts": [
    {"name": "Hub", "grams": 6000, "shelf": 1, "pick": 1},
    {"name": "Disc", "grams": 7000, "shelf": 1, "pick": 2},
    {"name": "Strut", "grams": 9000, "shelf": 1, "pick": 3},
    {"name": "Drum", "grams": 5001, "shelf": 4, "pick": 4},
    {"name": "Pads", "grams": 1000, "shelf": 2, "pick": 5}]}]}
