{"band": {"waist_mm": 900, "shoulder_mm": 1400},
 "carts": [
  {"name": "A", "shelves_mm": [300, 1000, 1300], "max_grams": [20000, 9000, 6800], "max_parts": [4, 1, 2],
   "parts": [
    {"name": "Hub", "grams": 6000, "shelf": 1, "pick": 1},
    {"name": "Battery", "grams": 9000, "shelf": 2, "pick": 2, "fixed": true},
    {"name": "Sensor", "grams": 200, "shelf": 2, "pick": 3, "fixed": true},
    {"name": "Gauge", "grams": 800, "shelf": 3, "pick": 4, "fixed": true}]}]}
