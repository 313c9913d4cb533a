{"band": {"waist_mm": 900, "shoulder_mm": 1400}, "carts": [
  {"name": "A", "shelves_mm": [300, 1000], "max_grams": [20000, 10000], "parts": [
    {"name": "Hub LH", "grams": 6000, "shelf": 1, "pick": 1},
    {"name": "Hub RH", "grams": 6000, "shelf": 1, "pick": 2}]}]}
