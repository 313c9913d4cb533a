{"band": {"waist_mm": 900, "shoulder_mm": 1400},
 "carts": [
  {"name": "A", "shelves_mm": [300, 1000, 1300, 1600], "max_grams": [20000, 15000, 15000, 3000],
   "parts": [
    {"name": "Strut", "grams": 7800, "shelf": 4, "pick": 3},
    {"name": "Disc", "grams": 7200, "shelf": 1, "pick": 1},
    {"name": "Hub", "grams": 8000, "shelf": 1, "pick": 2},
    {"name": "Pads", "grams": 1400, "shelf": 2, "pick": 4},
    {"name": "Hose", "grams": 3500, "shelf": 4, "pick": 5}]},
  {"name": "K\u00fchler \"B\"", "shelves_mm": [1000, 200, 1000],
   "parts": [
    {"name": "Disc \u00d8320", "grams": 5001, "shelf": 2, "pick": 1},
    {"name": "Arm", "grams": 5000, "shelf": 2, "pick": 2}]}]}
