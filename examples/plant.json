{
  "dose_mg": 200,
  "solubility_mg_per_ml": 0.35,
  "vessel_ml": 900,
  "sample_ml": 10,
  "max_settings": 3,
  "settings": [
    {
      "name": "fine",
      "diameters_um": [4, 8, 14, 22, 35],
      "mass_percent": [8, 22, 38, 24, 8],
      "cost_per_kg": 92.5,
      "max_share": 32
    },
    {
      "name": "medium",
      "diameters_um": [14, 22, 35, 55, 80],
      "mass_percent": [7, 23, 39, 24, 7],
      "cost_per_kg": 30.25,
      "min_share": 15
    },
    {
      "name": "sieved",
      "diameters_um": [60, 75, 90],
      "mass_percent": [25, 50, 25],
      "cost_per_kg": 27
    },
    {
      "name": "coarse",
      "diameters_um": [35, 55, 80, 120, 180],
      "mass_percent": [6, 21, 40, 25, 8],
      "cost_per_kg": 12.4
    }
  ],
  "timetable": [
    { "minute": 5, "low": 31, "reference": 36, "high": 41 },
    { "minute": 10, "low": 43, "reference": 48, "high": 53 },
    { "minute": 15, "low": 50, "reference": 55, "high": 60 },
    { "minute": 30, "low": 62, "reference": 67, "high": 72 },
    { "minute": 60, "low": 73, "reference": 78, "high": 83 },
    { "minute": 120, "low": 85, "reference": 87, "high": 100 }
  ]
}
