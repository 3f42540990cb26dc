{
  "home": {"lat": 43.6, "lon": -90.9},
  "speed_kmh": 55,
  "day_minutes": 480,
  "sites": [
    {"name": "Alder Springs Trout", "at": {"lat": 44.0, "lon": -91.69}, "visits": "weekly", "minutes": 30},
    {"name": "Birch Coulee Ponds", "at": {"lat": 43.96, "lon": -91.61}, "visits": "twice_monthly", "minutes": 45, "quarantined": true},
    {"name": "Cedar Run Hatchery", "at": {"lat": 44.03, "lon": -91.54}, "visits": "monthly", "minutes": 30},
    {"name": "Dahl Koi Garden", "at": {"lat": 43.96, "lon": -91.63}, "visits": "monthly", "minutes": 30},
    {"name": "Eagle Bluff Perch", "at": {"lat": 43.98, "lon": -91.61}, "visits": "twice_monthly", "minutes": 30},
    {"name": "Fern Hollow Trout", "at": {"lat": 43.25, "lon": -90.53}, "visits": "twice_monthly", "minutes": 30},
    {"name": "Gault Creek Farm", "at": {"lat": 43.22, "lon": -90.43}, "visits": "monthly", "minutes": 30},
    {"name": "Heron Marsh Ponds", "at": {"lat": 43.21, "lon": -90.47}, "visits": "weekly", "minutes": 30},
    {"name": "Iverson Bait Farm", "at": {"lat": 43.14, "lon": -90.38}, "visits": "monthly", "minutes": 45, "quarantined": true},
    {"name": "Juniper Tilapia", "at": {"lat": 43.19, "lon": -90.44}, "visits": "twice_monthly", "minutes": 60},
    {"name": "Kettle Lake Walleye", "at": {"lat": 44.12, "lon": -90.14}, "visits": "twice_monthly", "minutes": 30},
    {"name": "Larch Bog Ponds", "at": {"lat": 44.09, "lon": -90.19}, "visits": "monthly", "minutes": 30},
    {"name": "Millrace Sturgeon", "at": {"lat": 44.13, "lon": -90.19}, "visits": "monthly", "minutes": 30},
    {"name": "Nygaard Minnows", "at": {"lat": 44.16, "lon": -90.18}, "visits": "twice_monthly", "minutes": 45},
    {"name": "Otter Bend Catfish", "at": {"lat": 43.18, "lon": -91.36}, "visits": "monthly", "minutes": 45},
    {"name": "Pine Gap Raceways", "at": {"lat": 43.15, "lon": -91.27}, "visits": "twice_monthly", "minutes": 45},
    {"name": "Quarry Pool", "at": {"lat": 43.12, "lon": -91.29}, "visits": "monthly", "minutes": 30},
    {"name": "Rush Creek Char", "at": {"lat": 43.09, "lon": -91.39}, "visits": "monthly", "minutes": 45},
    {"name": "Sumac Park Pond", "at": {"lat": 43.67, "lon": -90.8}, "visits": "weekly", "minutes": 45},
    {"name": "Town Aquaponics", "at": {"lat": 43.64, "lon": -90.94}, "visits": "twice_monthly", "minutes": 60, "quarantined": true},
    {"name": "Upper Mill Pond", "at": {"lat": 43.61, "lon": -90.8}, "visits": "monthly", "minutes": 30},
    {"name": "Vale School Tanks", "at": {"lat": 43.68, "lon": -90.87}, "visits": "weekly", "minutes": 30},
    {"name": "Willow Golf Ponds", "at": {"lat": 43.66, "lon": -90.84}, "visits": "monthly", "minutes": 45},
    {"name": "Yarrow Bluegill", "at": {"lat": 43.6, "lon": -90.88}, "visits": "twice_monthly", "minutes": 45}
  ]
}
