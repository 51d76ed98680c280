{
  "bar_minutes": 30,
  "choices": [
    {"band": "2.4", "width": 20, "numbers": [1, 6, 11]},
    {"band": "5", "width": 20, "numbers": [36, 40, 44, 48, 52, 56, 60, 64, 100, 104, 108, 112, 116, 120, 124, 128, 132, 136, 140]},
    {"band": "5", "width": 40, "numbers": [38, 46, 54, 62, 102, 110, 118, 126, 134]},
    {"band": "5", "width": 80, "numbers": [42, 58, 106, 122]},
    {"band": "5", "width": 160, "numbers": [50, 114]},
    {"band": "6", "width": 20, "numbers": [5, 21, 37, 53, 69, 85]},
    {"band": "6", "width": 40, "numbers": [3, 19, 35, 51, 67, 83]},
    {"band": "6", "width": 80, "numbers": [7, 23, 39, 55, 71, 87]},
    {"band": "6", "width": 160, "numbers": [15, 47, 79]},
    {"band": "6", "width": 320, "numbers": [31, 63]}
  ]
}
