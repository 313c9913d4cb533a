{"band": {"waist_mm": 900, "shoulder_mm": 1400},
 "carts": [
  {"name": "A", "shelves_mm": [300, 950, 1300], "max_grams": [30000, 14000, 14000],
   "parts": [
    {"name": "Gearbox", "grams": 15000, "shelf": 1, "pick": 1},
    {"name": "Disc", "grams": 7000, "shelf": 1, "pick": 2},
    {"name": "Knuckle", "grams": 8000, "shelf": 2, "pick": 3},
    {"name": "Pads", "grams": 1000, "shelf": 2, "pick": 4},
    {"name": "Caliper", "grams": 6000, "shelf": 3, "pick": 5},
    {"name": "Hub", "grams": 4000, "shelf": 3, "pick": 6}]},
  {"name": "B", "shelves_mm": [300, 1000], "max_parts": [2, 1],
   "parts": [
    {"name": "Disc RH", "grams": 7200, "shelf": 1, "pick": 2},
    {"name": "Disc LH", "grams": 7200, "shelf": 1, "pick": 1}]},
  {"name": "C", "shelves_mm": [899],
   "parts": [
    {"name": "Strut", "grams": 9000, "shelf": 1, "pick": 1}]}]}
