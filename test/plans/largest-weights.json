{"band": {"waist_mm": 900, "shoulder_mm": 1400},
 "carts": [
  {"name": "Low", "shelves_mm": [0, 600], "max_grams": [9223372036854775807, 9223372036854775807],
   "parts": [
    {"name": "Battery", "grams": 9223372036854775807, "shelf": 1, "pick": 1, "fixed": true},
    {"name": "Anvil", "grams": 9223372036854775807, "shelf": 1, "pick": 2}]}]}
