{"band": {"waist_mm": 900, "shoulder_mm": 1400},
 "carts": [
  {"name": "A", "shelves_mm": [300, 1100, 1600], "max_parts": [2, 3, 2],
   "parts": [
    {"name": "Disc", "grams": 7200, "shelf": 1, "pick": 3},
    {"name": "Shield", "grams": 640, "shelf": 1, "pick": 1},
    {"name": "Hub", "grams": 3900, "shelf": 2, "pick": 2},
    {"name": "Pads", "grams": 1400, "shelf": 2, "pick": 4},
    {"name": "Knuckle", "grams": 8400, "shelf": 2, "pick": 5},
    {"name": "Sensor", "grams": 90, "shelf": 3, "pick": 6},
    {"name": "Hose", "grams": 210, "shelf": 3, "pick": 7}]},
  {"name": "B", "shelves_mm": [600, 1100, 1600], "max_grams": [10000, 12000, 10000],
   "parts": [
    {"name": "Strut", "grams": 9000, "shelf": 3, "pick": 1},
    {"name": "Clip", "grams": 1000, "shelf": 2, "pick": 2},
    {"name": "Joint", "grams": 3000, "shelf": 2, "pick": 3},
    {"name": "Arm", "grams": 5000, "shelf": 2, "pick": 3},
    {"name": "Rod", "grams": 2000, "shelf": 2, "pick": 4},
    {"name": "Bracket", "grams": 4000, "shelf": 1, "pick": 5}]}]}
