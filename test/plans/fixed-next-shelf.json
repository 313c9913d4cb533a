{"band": {"waist_mm": 900, "shoulder_mm": 1400},
 "carts": [
  {"name": "A", "shelves_mm": [300, 950, 1300], "max_grams": [20000, 11000, 8000],
   "parts": [
    {"name": "Brake disc", "grams": 7200, "shelf": 1, "pick": 1},
    {"name": "Pump", "grams": 4000, "shelf": 2, "pick": 2, "fixed": true},
    {"name": "Hose", "grams": 900, "shelf": 2, "pick": 3},
    {"name": "Bolt box", "grams": 3000, "shelf": 3, "pick": 4},
    {"name": "Gauge", "grams": 800, "shelf": 3, "pick": 5, "fixed": true}]}]}
