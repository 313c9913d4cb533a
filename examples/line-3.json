{
  "band": {"waist_mm": 900, "shoulder_mm": 1400},
  "carts": [
    {
      "name": "Front axle kit",
      "shelves_mm": [300, 900, 1250, 1600],
      "parts": [
        {"name": "Brake disc LH", "grams": 7200, "shelf": 1, "pick": 4},
        {"name": "Splash shield", "grams": 640, "shelf": 1, "pick": 1},
        {"name": "Lower control arm", "grams": 5000, "shelf": 1, "pick": 7},
        {"name": "Drive shaft", "grams": 5001, "shelf": 1, "pick": 10},
        {"name": "Wheel bolts M14 x 1.5", "grams": 900, "shelf": 1, "pick": 14},
        {"name": "Tie rod end", "grams": 780, "shelf": 1, "pick": 12},
        {"name": "Steering knuckle", "grams": 8400, "shelf": 2, "pick": 2},
        {"name": "Wheel hub", "grams": 3900, "shelf": 2, "pick": 3},
        {"name": "Brake caliper", "grams": 5600, "shelf": 2, "pick": 5},
        {"name": "Brake pads", "grams": 1400, "shelf": 3, "pick": 6},
        {"name": "Ball joint", "grams": 850, "shelf": 3, "pick": 8},
        {"name": "Strut assembly", "grams": 9300, "shelf": 4, "pick": 9},
        {"name": "ABS sensor", "grams": 90, "shelf": 4, "pick": 11},
        {"name": "Brake hose", "grams": 210, "shelf": 4, "pick": 13}
      ]
    }
  ]
}
