{"band": {"waist_mm": 900, "shoulder_mm": 1400},
 "carts": [
  {"name": "A", "shelves_mm": [1401, 900, 899, 1400],
   "parts": [
    {"name": "Strut", "grams": 5001, "shelf": 1, "pick": 7},
    {"name": "Axle", "grams": 9000, "shelf": 1, "pick": -2},
    {"name": "Drum", "grams": 8000, "shelf": 1, "pick": 7},
    {"name": "Hub", "grams": 20000, "shelf": 2, "pick": 0},
    {"name": "Arm", "grams": 5000, "shelf": 3, "pick": 40},
    {"name": "Disc", "grams": 5001, "shelf": 3, "pick": 7},
    {"name": "Knuckle", "grams": 20000, "shelf": 4, "pick": 3}]},
  {"name": "A", "shelves_mm": [899, 1401],
   "parts": [
    {"name": "Hub", "grams": 6000, "shelf": 2, "pick": 1}]}]}
