{
  "home": {"lat": 43.6, "lon": -90.9},
  "speed_kmh": 55,
  "day_minutes": 480,
  "workdays": ["mon", "tue", "thu"],
  "sites": [
    {"name": "Alder", "at": {"lat": 44.0, "lon": -91.7}, "visits": "weekly", "minutes": 45,
     "first_stop": true},
    {"name": "Birch", "at": {"lat": 44.1, "lon": -91.6}, "visits": "twice_monthly", "minutes": 30,
     "quarantined": true},
    {"name": "Cedar", "at": {"lat": 43.2, "lon": -90.5}, "visits": "twice_monthly", "minutes": 60},
    {"name": "Dahl", "at": {"lat": 43.9, "lon": -91.6}, "visits": "monthly", "minutes": 30}
  ]
}
