{"band": {"waist_mm": 900, "shoulder_mm": 1400},
 "carts": [
  {"name": "A", "shelves_mm": [300, 1000, 1000], "max_parts": [4, 1, 1],
   "parts": [
    {"name": "Battery", "grams": 9000, "shelf": 1, "pick": 4, "fixed": true},
    {"name": "Disc C", "grams": 7200, "shelf": 1, "pick": 3},
    {"name": "Disc B", "grams": 7200, "shelf": 1, "pick": 2},
    {"name": "Disc A", "grams": 7200, "shelf": 1, "pick": 1}]}]}
