{"band": {"waist_mm": 900, "shoulder_mm": 1400}, "carts": [
  {"name": "A", "shelves_mm": [300, 1000], "max_grams": [5000, 8000], "parts": [
    {"name": "Arm", "grams": 5000, "shelf": 1, "pick": 1},
    {"name": "Knuckle", "grams": 8001, "shelf": 2, "pick": 2}]},
  {"name": "B", "shelves_mm": [1000, 1700], "max_parts": [1, 0], "parts": [
    {"name": "Clip", "grams": 0, "shelf": 2, "pick": 1},
    {"name": "Hub", "grams": 90000, "shelf": 1, "pick": 2}]}]}
