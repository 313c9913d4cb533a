{"band": {"waist_mm": 900, "shoulder_mm": 1400},
 "carts": [
  {"name": "A", "shelves_mm": [300, 1000, 1600], "max_grams": [20000, 11000, 5000],
   "parts": [
    {"name": "Hub", "grams": 6000, "shelf": 1, "pick": 1},
    {"name": "Pump", "grams": 4000, "shelf": 2, "pick": 2, "fixed": true},
    {"name": "Pad set", "grams": 2000, "shelf": 2, "pick": 3},
    {"name": "Hose", "grams": 1500, "shelf": 2, "pick": 4},
    {"name": "Clips", "grams": 500, "shelf": 2, "pick": 5}]}]}
