{"band": {"waist_mm": 900, "shoulder_mm": 1400},
 "carts": [{"name": "A", "shelves_mm": [300, 1000],
   "parts": [{"name": "Hub", "grams": 6000, "shelf": 2, "pick": 1}]}]}
