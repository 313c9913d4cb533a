{"band": {"waist_mm": 900, "shoulder_mm": 1400},
 "carts": [
  {"name": "A", "shelves_mm": [300, 1000], "max_parts": [4, 2],
   "parts": [
    {"name": "Brake disc", "grams": 7200, "shelf": 1, "pick": 1},
    {"name": "Sensor", "grams": 200, "shelf": 2, "pick": 2, "fixed": true},
    {"name": "Gauge", "grams": 800, "shelf": 2, "pick": 3, "fixed": true}]}]}
