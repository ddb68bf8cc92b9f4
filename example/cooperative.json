{
  "salt_limit_g_per_l": 1.0,
  "canal": {
    "capacity_liters": 1500000,
    "empty_m": -0.40,
    "full_m": 1.10,
    "level_m": 0.20,
    "gate_liters_per_minute": 6000,
    "loss_liters_per_day": 24000
  },
  "pumps": [
    { "name": "North", "liters_per_minute": 2000, "hours": ["05:30-11:30", "13:30-17:30"],
      "outages": [{ "from": "2027-02-02 07:30", "until": "2027-02-02 16:30" }] },
    { "name": "South", "liters_per_minute": 1200, "hours": ["06:00-17:00"] }
  ],
  "fields": [
    { "name": "Bà Tư", "pump": "North", "stage": "flowering", "area_m2": 20000,
      "depth_mm": 55, "min_mm": 50, "max_mm": 80, "loss_mm_per_day": 9 },
    { "name": "Ông Sáu", "pump": "North", "stage": "tillering", "area_m2": 30000,
      "depth_mm": 35, "min_mm": 30, "max_mm": 50, "loss_mm_per_day": 8 },
    { "name": "Chị Hai", "pump": "South", "stage": "seedling", "area_m2": 12000,
      "depth_mm": 20, "min_mm": 10, "max_mm": 30, "loss_mm_per_day": 6.5 }
  ]
}
