{
  "dose_mg": 200,
  "solubility_mg_per_ml": 2,
  "vessel_ml": 900,
  "sample_ml": 10,
  "settings": [
    {"name": "fine", "diameters_um": [4, 8, 14, 22, 35], "mass_percent": [8, 22, 38, 24, 8]},
    {"name": "medium", "diameters_um": [14, 22, 35, 55, 80], "mass_percent": [7, 23, 39, 24, 7]},
    {"name": "coarse", "diameters_um": [35, 55, 80, 120, 180], "mass_percent": [6, 21, 40, 25, 8]}
  ],
  "timetable": [
    {"minute": 2, "low": 49, "reference": 59, "high": 69},
    {"minute": 5, "low": 66, "reference": 76, "high": 86},
    {"minute": 10, "low": 79, "reference": 89, "high": 99},
    {"minute": 15, "low": 85, "reference": 95, "high": 100},
    {"minute": 30, "low": 86, "reference": 96, "high": 100},
    {"minute": 60, "low": 86, "reference": 96, "high": 100}
  ]
}
